#!/bin/sh
# Tests the output and exit codes of the built program, $PROGRAM. It runs in an empty folder.
set -eu

# Runs a command, saves what it prints in the files out and err, and checks its exit code.
expect_exit() {
  expected_code=$1
  shift
  code=0
  "$@" > out 2> err || code=$?
  if [ "$code" != "$expected_code" ]; then
    echo "$*: expected exit code $expected_code, but got $code: $(cat err)"
    exit 1
  fi
}

expect_text() {
  grep -qF -- "$2" "$1" || { echo "expected '$2' in $1, but got: $(cat "$1")"; exit 1; }
}

examples=$(dirname "$0")/../examples
cp "$examples/yamabuki.json" line.json

expect_exit 0 "$PROGRAM" check line.json
diff "$examples/yamabuki-report.txt" out

# An empty folder can be used, and a second build replaces the first.
mkdir fares
expect_exit 0 "$PROGRAM" build line.json fares
expect_exit 0 "$PROGRAM" build line.json fares/
diff "$examples/yamabuki-report.txt" fares/report.txt
[ "$(ls -A fares | tr '\n' ' ')" = "board.csv driver-cards.html posters.html report.txt " ]

sed 's/"windows": 6/"windows": 5/' line.json > small.json
expect_exit 1 "$PROGRAM" build small.json fares
expect_text err 'too few windows'
diff "$examples/yamabuki-report.txt" fares/report.txt

# The line that fit prints can be pasted into the file, and check then prints the same report.
expect_text err 'fareboard fit'
expect_exit 0 "$PROGRAM" fit small.json
mv out proposal
{ echo "{ $(head -n 1 proposal),"; tail -n +2 small.json; } > grouped.json
expect_exit 0 "$PROGRAM" check grouped.json
tail -n +3 proposal | diff - out

expect_exit 3 sh -c '"$PROGRAM" fit small.json > /dev/full'
expect_text err 'the report is incomplete'

expect_exit 3 "$PROGRAM" build line.json .
expect_text err 'it also holds'

# The current folder is refused with one line, and the runtime adds none about its limits.
for folder in . ../fares; do
  expect_exit 3 sh -c 'cd fares && "$PROGRAM" build ../line.json "$1"' sh "$folder"
  echo "fareboard: the current folder can't be replaced. Run the command from outside it" | diff - err
  diff "$examples/yamabuki-report.txt" fares/report.txt
done

ln -s fares link
expect_exit 3 "$PROGRAM" build line.json link
expect_text err "it's a link"

expect_exit 2 "$PROGRAM" check missing
expect_text err 'no such file or folder'

expect_exit 0 "$PROGRAM" --help
expect_text out usage
