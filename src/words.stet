// Text that the writer typed. It's kept as it was typed, so text that couldn't be shown again
// unchanged is refused here, and is never cleaned up.
import unicode

pub type Words = Text where not it.is_empty() and is_showable(it)

pub table Problem   | message: Str {
  blank             | "That needs some words."
  control_character | "That line has a control character in it, perhaps from an arrow key."
}

fn is_showable(text: Str) -> Bool {
  text.chars.all(c => not c.is_unsafe_to_print() or is_harmless(c))
}

// A tab, or one of the marks that ordinary Arabic and Hebrew text contains.
fn is_harmless(c: Char) -> Bool { c is '\t' | '\u{61c}' | '\u{200e}' | '\u{200f}' }

// Call this before trimming or splitting a line, which would drop those that count as space.
pub fn refuse_control_characters(typed: Str) {
  if not is_showable(typed) { fail Problem.control_character }
}

pub fn from_typed(typed: Str) -> Words {
  claim if succeeds { result == unicode.trim(typed) }

  refuse_control_characters(typed)
  Words.of(unicode.trim(typed)) else fail Problem.blank
}

// Returns the line's first word, and all that follows it but the space at its end.
pub fn split_first(line: Str) -> (Str, Str) {
  unicode.split_prefix_where(unicode.trim(line), c => not c.is_space())
}

test "words lose only the space around them" {
  expect from_typed("  I  want\tto GO…  ") == "I  want\tto GO…"
  expect from_typed("שלום\u{200f}!") == "שלום\u{200f}!"
}

test "blank lines and terminal escapes are refused" {
  expect from_typed(each("", " \t", "\u{3000}")) fails :blank
  expect from_typed(each("a\u{1b}[D", "a\rb", "a\u{202e}b")) fails :control_character
  expect from_typed(each("a\u{c}", "\ra", "\u{85}")) fails :control_character
}
