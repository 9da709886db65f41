// Names that people type, such as those of streets and entrances.
import error
import json { Json }
import unicode

// A few letters take more bytes in lower case, so the limit is on the key too.
pub type Name = Text
  where it.size <= 200 and 1 <= key(it).size <= 200, "must be 1 to 200 bytes, and not blank"

// Returns the name without its case or extra spaces. Saved paths and entrance advice are in this
// form, so it mustn't change.
pub fn key(name: Str) -> Text { unicode.name_key(tidy(name)) }

// Returns the text with single spaces between its words, and none around them.
pub fn tidy(text: Str) -> Text { unicode.words(text).join(" ") }

// Returns the form in which places' names are compared. Besides what `key` does, it ignores what
// can't be seen, a space between a digit and a letter, and whether an i has a dot.
pub fn likeness(name: Str) -> Text {
  var alike = "", last = ' ', has_space = false  // `last` is never an accent, but its letter.
  for c in unicode.nfd(key(visible(name))).chars {
    if c == ' ' {
      has_space = true
    } else if not (c == '\u{307}' and last == 'i' and not has_space) {
      if has_space and not is_digit_and_letter(last, c) { alike.push(' ') }
      has_space = false
      plain = if c == 'ı' { 'i' } else { c }
      alike.push_char(plain)
      if not is_mark(c) { last = plain }
    }
  }

  alike
}

fn is_digit_and_letter(one: Char, other: Char) -> Bool {
  (unicode.is_digit(one) and unicode.is_letter(other))
    or (unicode.is_letter(one) and unicode.is_digit(other))
}

fn is_mark(c: Char) -> Bool {
  unicode.category(c) is :nonspacing_mark | :spacing_mark | :enclosing_mark
}

fn is_invisible(c: Char) -> Bool {
  unicode.is_default_ignorable(c) or (unicode.category(c) == :control and not c.is_space())
}

fn visible(text: Str) -> Text { unicode.split_where(text, is_invisible).join("") }

pub fn is_blank(text: Str) -> Bool { text.chars.all(c => c.is_space() or is_invisible(c)) }

// Fails with 400 if a new `T`, such as a `Name`, has nothing to see. The types can't ask that
// themselves, since saved values may be blank.
pub fn refuse_blank<T: Json + Owned>(field: Str, text: Str) {
  if not is_blank(text) { return }
  refusal = error.new_with_cause(400, message_of<T>(), :invalid)
  fail error.with_log_tag(error.with_field(refusal, field), "unfit")
}

// A `where` can't share its message through a constant, so this asks why an empty text doesn't fit.
fn message_of<T: Json + Owned>() -> error.Sentence {
  _ = json.decode<T>(`""`) catch misfit { return misfit.reason_as_sentence() }
  panic("the type refuses an empty text")
}

expect likeness("İstiklal  Caddesi 12 A") == "istiklal caddesi12a"
expect key("  Elm \t STREET ") == "elm street"
expect Name.of(" \u{a0}") is none
