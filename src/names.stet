// Compares a name that's typed with those that the voices have. Names are kept as they were typed.
import unicode
import ./words { Words }

const dot_above: Char = '\u{307}'

pub fn is_taken(voices: [Words], name: Str) -> Bool {
  claim result == any voice in voices { key(voice) == key(name) }

  // A name that's free is one that the journal will hold, and will read back.
  claim every voice in voices {
    if unicode.name_key(voice) == unicode.name_key(name) { result }
  }

  wanted = key(name)
  voices.any(voice => key(voice) == wanted)
}

pub fn is_invisible(name: Str) -> Bool { key(name).is_empty() }

// Two names are the same name if they have the same key.
pub fn key(name: Str) -> Text { loosened(unicode.name_key(name)) }

fn loosened(folded: Str) -> Text {
  var visible = ""
  for c in folded.chars {
    if not unicode.is_default_ignorable(c) { visible.push_char(c) }
  }

  unicode.words(with_one_i(unicode.nfd(visible))).join(" ")
}

// Case folding has made I into i, and İ into an i with a dot above. It leaves ı alone.
fn with_one_i(decomposed: Str) -> Text {
  var plain = "", is_on_i = false
  for c in decomposed.chars {
    if is_on_i and c == dot_above { continue }
    is_on_i = c is 'i' | 'ı' or (is_on_i and goes_before_dot(c))
    plain.push_char(if c == 'ı' { 'i' } else { c })
  }

  plain
}

// NFD puts some marks, such as those below a letter, between the letter and its dot.
fn goes_before_dot(c: Char) -> Bool { unicode.nfd("{dot_above}{c}").ends_with("{c}{dot_above}") }

test "case, white space, invisible characters and the dot on an i make no difference" {
  expect is_taken(
    ["Inner Child"],
    each("inner\u{a0}child", "Inner \t Child\u{200f}", "INNER CHİLD"),
  )
  expect is_taken(["Işık"], each("IŞIK", "işik", "İşİk", "\u{200b} Işık"))
  expect is_invisible(each("\u{200b}", "\u{3164} \u{200f}"))
}

test "accents and the spaces between words still count" {
  expect not is_taken(["Φόβος", "Işık", "Inner Child"], each("ΦΟΒΟΣ", "Isik", "Inner\u{200b}Child"))
  expect not is_taken(["Liza"], each("Liża", "Líza"))
}
