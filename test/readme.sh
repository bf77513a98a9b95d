#!/bin/sh
# Runs each command that README.md shows, just as it's shown, with $PROGRAM as out/fareboard.
set -eu

project=$(dirname "$0")/..
mkdir examples out
cp "$project"/examples/*.json examples
ln -s "$PROGRAM" out/fareboard

sed -n 's|^    \(out/fareboard .*\)|\1|p' "$project/README.md" > commands
[ -s commands ]
sh -e commands > printed
[ -s fares/board.csv ]

# The line that fit is said to print is the one that it prints.
grep -qxF "$(sed -n 's|^    \("fare_groups".*\)|\1|p' "$project/README.md")" printed

# The minimum in the example raises a child's half of 180 yen.
grep -qxF '  Between 桜田 and 川原: adult ¥250 to ¥180, child ¥130 to ¥100' printed
