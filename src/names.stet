// Names that people type, such as those of streets and entrances.
import unicode

// A few letters take more bytes in lower case, so the limit is on the key too.
pub type Name = Text
  where it.size <= 200 and 1 <= key(it).size <= 200, "must be 1 to 200 bytes, and not blank"

// Returns the form in which names are compared. It ignores case and spacing.
pub fn key(name: Str) -> Text { unicode.name_key(tidy(name)) }

// Returns the text with single spaces between its words, and none around them.
pub fn tidy(text: Str) -> Text { unicode.words(text).join(" ") }

expect key("  Elm \t STREET ") == "elm street"
expect Name.of(" \u{a0}") is none
