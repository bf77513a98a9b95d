// Tries names where a user gives them, in a line's file.
import ./line_file { mistake_with, outcome, parse, valid }
import ./mistake { Mistake }

// Something that can be typed in a name, and what a passenger takes it for.
table Keystroke      | typed: Str  | seen: Str {
  letter             | "x"         | "x"
  wide_capital       | "Ｘ"        | "x"
  kana               | "パ"        | "パ"
  narrow_kana        | "ﾊﾟ"        | "パ"
  space              | " "         | " "
  wide_space         | "\u{3000}"  | " "
  no_break_space     | "\u{a0}"    | " "
  zero_width_space   | "\u{200b}"  | ""
  variation_selector | "\u{e0100}" | ""
}

fn as_typed(keys: [Keystroke]) -> Text { keys.map(key => key.typed).join("") }

fn as_seen(keys: [Keystroke]) -> Text {
  keys.map(key => key.seen).join("").words().list().join(" ")
}

// Tries the names as two services, as two stations, and as a station and a stop there.
fn expect_names(one: Str, other: Str, are_same: Bool) {
  outcomes = [
    outcome(valid.replace("Up", one).replace("Down", other)),
    outcome(valid.replace("ガ", one).replace(`"C"`, "\"{other}\"")),
    outcome(valid.replace(`: "ガ"`, ": \"{one}\"").replace("ガ", other)),
  ]
  expect outcomes
    == if are_same {
      ["two services are called {other}", "two stations are called {other}", "accepted"]
    } else {
      ["accepted", "accepted", "service Up: there's no station called {other}"]
    }
}

fn expect_blank(name: Str) {
  expect mistake_with("Test Line", name)
    == `line 1: "name": must be one line of text, and not blank`
}

test "names match whatever their width or case" {
  expect parse(valid.replace(`["C", "ガ", "A"]`, `["Ｃ", "ｶﾞ", "a "]`)) == parse(valid)
  expect mistake_with(`"name": "C"`, `"name": "ｶﾞ"`) == "two stations are called ｶﾞ"
}

test "two names that are printed alike are refused" {
  expect mistake_with("Down", "Up\u{200b}") == "two services are called Up\u{200b}"
  expect mistake_with(`"C"`, "\"ガ\u{200b}\"") == "two stations are called ガ\u{200b}"

  // A browser prints a run of spaces as one.
  spaced = valid.replace("Up", "Local down").replace("Down", "Local  down")
  expect parse(spaced) fails Mistake { message: "two services are called Local  down" }
}

test "a station is found even if its name was typed with a variation selector" {
  line = parse(valid.replace("ガ", "葛城").replace(`"name": "葛城"`, "\"name\": \"葛\u{e0100}城\""))
  expect line.services[0].stops == [2, 1, 0]

  // The company's own form of the character is the one to print.
  expect line.stations[1].name == "葛\u{e0100}城"
}

test "a name with nothing to see is blank" {
  expect mistake_with("Down", "\u{200b}")
    == `line 6: "services[1].name": must be one line of text, and not blank`
}

test "two names are the same exactly when a passenger would see them as one" (
  one: [Keystroke; 5],
  at: u8,
  added: Keystroke,
) {
  if as_seen(one).is_empty() { return expect_blank(as_typed(one)) }
  var other = copy one[..]
  other.insert(Int(at) % 6, added)
  expect_names(as_typed(one), as_typed(other), are_same: as_seen(one) == as_seen(other))
}

test "no invisible character makes a name, or tells two apart" {
  for code in u32(0)..=0x10ffff {
    char = Char.of(code) else continue
    if not unicode.is_default_ignorable(char) { continue }
    expect_blank("{char}")

    // Marks that change the direction of text aren't allowed in a name at all.
    if not char.is_unsafe_to_print() { expect_names("パ", "ﾊ{char}ﾟ", are_same: true) }
  }
}
