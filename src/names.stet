// Names that people type, such as those of streets and entrances.
import error
import json { Json }
import unicode

// A few letters take more bytes in lower case, so the limit is on the key too.
pub type Name = Text
  where it.size <= 200 and 1 <= key(it).size <= 200, "must be 1 to 200 bytes, and not blank"

// Returns the name without its case or extra spaces. Saved paths and entrance advice are in this
// form, so it mustn't change.
pub fn key(name: Str) -> Text { unicode.name_key(tidy(name)) }

// Returns the text with single spaces between its words, and none around them.
pub fn tidy(text: Str) -> Text { unicode.words(text).join(" ") }

// Returns the form in which places' names are compared. Besides what `key` does, it ignores what
// can't be seen, a space between a digit and a letter, and whether an i has a dot.
pub fn likeness(name: Str) -> Text {
  letters = unicode.nfd(key(visible(name)))  // Each accent now comes after its letter.
  joined_at_digits(with_plain_i(letters))
}

// In lower case, the Turkish İ is an i that's followed by this dot. On other letters, as in ż, it's
// an accent like any other.
const dot_above = '\u{307}'

// Turns the Turkish ı and İ into i.
fn with_plain_i(text: Str) -> Text {
  var plain = ""
  for c in text.chars {
    if c == dot_above and not plain.ends_with(" ") and last_sign(plain) == 'i' { continue }
    plain.push_char(if c == 'ı' { 'i' } else { c })
  }

  plain
}

// Leaves out each space that's between a digit and a letter.
fn joined_at_digits(text: Str) -> Text {
  var joined = ""
  for at, word in text.split(' ') {
    first = word.chars.first() else continue
    if at > 0 and not is_digit_and_letter(last_sign(joined), first) { joined.push(' ') }
    joined.add(word)
  }

  joined
}

// The last character that isn't an accent or a space, or else a space.
fn last_sign(text: Str) -> Char {
  var chars = text.chars
  while chars.next_back() is some(c) {
    if c != ' ' and not is_mark(c) { return c }
  }

  ' '
}

fn is_digit_and_letter(one: Char, other: Char) -> Bool {
  (unicode.is_digit(one) and unicode.is_letter(other))
    or (unicode.is_letter(one) and unicode.is_digit(other))
}

fn is_mark(c: Char) -> Bool {
  unicode.category(c) is :nonspacing_mark | :spacing_mark | :enclosing_mark
}

fn is_invisible(c: Char) -> Bool {
  unicode.is_default_ignorable(c) or (unicode.category(c) == :control and not c.is_space())
}

fn visible(text: Str) -> Text { unicode.split_where(text, is_invisible).join("") }

pub fn is_blank(text: Str) -> Bool { text.chars.all(c => c.is_space() or is_invisible(c)) }

// Fails with 400 if a new `T`, such as a `Name`, has nothing to see. The types can't ask that
// themselves, since saved values may be blank.
pub fn refuse_blank<T: Json + Owned>(field: Str, text: Str) {
  if not is_blank(text) { return }
  refusal = error.new_with_cause(400, message_of<T>(), :invalid)
  fail error.with_log_tag(error.with_field(refusal, field), "unfit")
}

// A `where` can't share its message through a constant, so this asks why an empty text doesn't fit.
fn message_of<T: Json + Owned>() -> error.Sentence {
  _ = json.decode<T>(`""`) catch misfit { return misfit.reason_as_sentence() }
  panic("the type refuses an empty text")
}

expect likeness("İstiklal  Caddesi 12 A") == "istiklal caddesi12a"
expect key("  Elm \t STREET ") == "elm street"
expect Name.of(" \u{a0}") is none
