// Decides what can be a name, and which spellings are one name.
import unicode

pub type Name = Text where is_name(it), "must be one line of text, and not blank"

fn is_name(text: Str) -> Bool {
  not name_key(text).is_empty() and not text.chars.any(char => char.is_unsafe_to_print())
}

// Full-width and half-width spellings of a name are the same name to a passenger, who also can't
// see an invisible character, or how many spaces are between two words.
pub fn name_key(name: Str) -> Text {
  visible = unicode.split_where(name, char => unicode.is_default_ignorable(char)).join("")
  unicode.name_key(unicode.words(unicode.nfkc(visible)).join(" "))
}

// No two of them are spellings of one name.
pub spec fn names_differ(names: [Text]) -> Bool {
  every later in 0..names.size {
    every earlier in 0..later { name_key(names[earlier]) != name_key(names[later]) }
  }
}
