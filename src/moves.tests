test "each verb" {
  expect parse(each("agree", " Agree. ")) == :respond(:agree(none))
  expect parse("agree, Iffy  but fine.") == :respond(:agree("Iffy  but fine."))
  expect parse("OBJECT:\tNot yet.") == :respond(:object("Not yet."))
  expect parse("condition if we save") == :respond(:condition("if we save"))
  expect parse("pass") == :respond(:pass)
  expect parse("stand") == :respond(:stand)
  expect parse("withdraw") == :respond(:withdraw)
  expect parse("say agree") == :say("agree")
  expect parse("propose 2 weeks away") == :propose("2 weeks away")
  expect parse("reword 2: 3 weeks away") == :reword(2, "3 weeks away")
  expect parse("revisit 2") == :revisit(2)
}

test "the journal doesn't guess" {
  expect parse(each("", "yes", "I agree", "agree? Never.", "agreed")) fails Problem.unknown_verb
  expect parse(each("object", "condition ", "propose", "reword 1")) fails words.Problem.blank
  expect parse(
    each("reword Go.", "revisit 0", "revisit 99999999999999999999")
  ) fails Problem.needs_number
  expect parse(each("pass for now", "revisit 1 please")) fails Problem.extra_words
}

test "a negated agree isn't taken for a yes" { expect parse("!agree") fails Problem.unknown_verb }

test "nothing that's typed before a verb is thrown away" {
  mark = Char(u8(each(33..127)))
  move = each(
    "agree",
    "agree Yes.",
    "object No.",
    "condition Save.",
    "pass",
    "stand",
    "withdraw",
    "say Hi.",
    "propose Go.",
    "reword 1 Go.",
    "revisit 1",
  )
  expect parse("{mark}{each("", " ")}{move}") fails Problem.unknown_verb
}

test "a control character is refused, even where it could pass for a space" {
  expect parse(each("say\u{b}Go.", "say Go.\u{c}", "\ragree")) fails words.Problem.control_character
}

test "a conditional yes isn't taken for a yes" {
  expect parse(
    each("agree if we save", "agree, ONLY IF we save", "agree but only for a year")
  ) fails Problem.conditional_agreement
}

test "punctuation, case and spacing don't hide a conditional yes" {
  expect parse(
    each("agree If, and only if, we save", "agree (if we save)", "agree if")
  ) fails Problem.conditional_agreement

  opening = each("if", "Only If", "but only", "UNLESS", "provided", "as long as")
  before = each("", "(", "- ", "… “", "\u{200e}", "100%, ")
  between = each(" ", " \t", ", ", "\u{a0}")
  after = each("", " we save", ", say, we save", "—we save")
  expect parse(
    "agree {before}{opening.replace(" ", between)}{after}"
  ) fails Problem.conditional_agreement
}

test "a yes that only looks conditional is kept as it was typed" {
  comment =
    each("Iffy, but yes.", "Ifé is lovely.", "only just", "as long ago", "even if it hurts", ":)")
  expect parse("agree {comment}") == :respond(:agree(comment))
}

test "a move's words are the ones that were typed" (typed: Words) {
  kept = Words.of(unicode.trim(typed)) else return
  expect parse("object {typed}") == :respond(:object(kept))
  expect parse("condition {typed}") == :respond(:condition(kept))
  expect parse("say {typed}") == :say(kept)
  expect parse("propose {typed}") == :propose(kept)
  expect parse("reword 1 {typed}") == :reword(1, kept)
}
