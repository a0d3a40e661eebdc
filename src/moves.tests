test "each verb" {
  expect parse(each("agree", " Agree. ")) == :respond(:agree(none))
  expect parse("agree, Iffy  but fine.") == :respond(:agree("Iffy  but fine."))
  expect parse("OBJECT:\tNot yet.") == :respond(:object("Not yet."))
  expect parse("condition if we save") == :respond(:condition("if we save"))
  expect parse("pass") == :respond(:pass)
  expect parse("stand") == :respond(:stand)
  expect parse("withdraw") == :respond(:withdraw)
  expect parse("say agree") == :say("agree")
  expect parse("propose 2 weeks away") == :propose("2 weeks away")
  expect parse("reword 2: 3 weeks away") == :reword(2, "3 weeks away")
  expect parse("revisit 2") == :revisit(2)
}

test "the journal doesn't guess" {
  expect parse(each("", "yes", "I agree", "agree? Never.", "agreed")) fails Problem.unknown_verb
  expect parse(each("object", "condition ", "propose", "reword 1")) fails words.Problem.blank
  expect parse(
    each("reword Go.", "revisit 0", "revisit 99999999999999999999")
  ) fails Problem.needs_number
  expect parse(each("pass for now", "revisit 1 please")) fails Problem.extra_words
}

test "a negated agree isn't taken for a yes" { expect parse("!agree") fails Problem.unknown_verb }

test "nothing that's typed before a verb is thrown away" {
  mark = Char(u8(each(33..127)))
  move = each(
    "agree",
    "agree Yes.",
    "object No.",
    "condition Save.",
    "pass",
    "stand",
    "withdraw",
    "say Hi.",
    "propose Go.",
    "reword 1 Go.",
    "revisit 1",
  )
  expect parse("{mark}{each("", " ")}{move}") fails Problem.unknown_verb
}

test "a control character is refused, even where it could pass for a space" {
  expect parse(each("say\u{b}Go.", "say Go.\u{c}", "\ragree")) fails words.Problem.control_character
}

test "a conditional yes isn't taken for a yes" {
  expect parse(
    each("agree if we save", "agree, ONLY IF we save", "agree but only for a year")
  ) fails Problem.conditional_agreement
}

test "punctuation, case and spacing don't hide a conditional yes" {
  expect parse(
    each("agree If, and only if, we save", "agree (if we save)", "agree if")
  ) fails Problem.conditional_agreement

  opening = each("if", "Only If", "but only", "UNLESS", "provided", "as long as")
  before = each("", "(", "- ", "… “", "\u{200e}", "100%, ")
  between = each(" ", " \t", ", ", "\u{a0}")
  after = each("", " we save", ", say, we save", "—we save")
  expect parse(
    "agree {before}{opening.replace(" ", between)}{after}"
  ) fails Problem.conditional_agreement
}

test "a yes that only looks conditional is kept as it was typed" {
  comment =
    each("Iffy, but yes.", "Ifé is lovely.", "only just", "as long ago", "even if it hurts", ":)")
  expect parse("agree {comment}") == :respond(:agree(comment))
}

test "a move's words are the ones that were typed" (typed: Words) {
  if unicode.trim(typed).is_empty() { return }
  verb = each("object", "condition", "say", "propose", "reword 1")
  expect parse("{verb} {typed}").words() == unicode.trim(typed)
}

test "a ruling is a slash, its name and a proposal's number" {
  expect named_ruling(each("/decide 2", " /DECIDE\t2 ", "/decide")) == :decide
  expect named_ruling("/drop it") == :drop
  expect named_ruling(each("decide 2", "/ decide 2", "/decide2", "/decided 2", "/end", "")) is none

  expect ruled_proposal(each("/decide 2", " /drop\t2: ")) == 2
  expect ruled_proposal(
    each("/decide", "/drop 0", "/drop -1", "/decide it now", "/decide 0 today")
  ) fails Problem.ruling_needs_number
  expect ruled_proposal(each("/decide 1 today", "/drop 1 2")) fails Problem.extra_words
  expect ruled_proposal("/drop 1\u{c}") fails words.Problem.control_character
}

test "a newcomer's name is the rest of the line, and is one that the setup would take" {
  expect is_join(each("/join Afraid", " /JOIN\tAfraid", "/join"))
  expect not is_join(each("join Afraid", "/ join Afraid", "/joinAfraid", "/joined", ""))

  expect joining_name(" /join \u{3000}The  loyal/true one\t") == "The  loyal/true one"
  expect joining_name(each("/join", "/join \t", "/join /help")) fails Problem.needs_name
  expect joining_name(
    each("/join A\u{1b}[D", "/join\u{b}Afraid", "/join Afraid\u{c}")
  ) fails words.Problem.control_character
}
