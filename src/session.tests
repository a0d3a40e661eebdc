import ./samples { afraid, agrees, cautious, decides, objects, opened, proposes, restless, tender }

fn Session.type_lines(edit self, lines: [Str]) {
  for line in lines { _ = @play(moves.parse(line)) }
}

test "a move is recorded for the voice whose turn it is" {
  var session = Session(opened())
  session.type_lines(["object No.", "agree"])
  expect session.journal.entries[3..] == [objects(restless, 0), agrees(cautious, 3)]
}

test "a voice can't change the subject from an objection" {
  var session = Session(opened())
  session.type_lines([
    "object No.",
    "propose Wait.",
    "say Look, a bird.",
    "reword 1 Wait a year.",
    "revisit 1",
  ])
  expect session.journal.entries[6] == proposes(cautious, 1, "Wait a year.")
  expect session.turn() == :reply(Pairing { listener: cautious, line: 3 })
}

test "moves that don't fit are refused" {
  var session = Session(opened())
  session.type_lines(["propose Go."])
  expect session.play(moves.parse(each("stand", "withdraw"))) fails Problem.out_of_turn
  expect session.play(moves.parse(each("reword 2 Go!", "revisit 2"))) fails Problem.no_such_proposal
  expect session.play(moves.parse("reword 1 Go.")) fails Problem.same_wording
}

test "the session ends when every voice in a row has nothing to add" {
  var session = Session(opened())
  session.type_lines(List.filled(6, "agree"))
  expect session.play(moves.parse("agree")) fails Problem.out_of_turn

  session.type_lines(["pass", "pass", "say One more thing.", "agree", "agree", "pass", "pass"])
  expect session.turn() is some(:floor(_))

  session.type_lines(["pass"])
  expect session.turn() is none
}

test "a ruling that's refused gives the first reason that applies" {
  var session = Session(opened())
  session.type_lines(["propose Go.", "agree", "agree", "agree", "propose Stay."])
  session.rule(:decide, 1)
  session.rule(:drop, 2)
  session.type_lines(["propose Wait.", "object No."])
  before = copy session
  ruling = each(Ruling.all)
  expect session.rule(ruling, 4) fails Problem.no_such_proposal
  expect session.rule(ruling, 2) fails Refusal.set_aside(2)
  expect session.rule(:decide, 1) fails Refusal.already_decided(1)
  expect session.rule(:drop, 1) fails Refusal.waiting(cautious)
  expect session.rule(ruling, 3) fails Refusal.waiting(cautious)
  expect session == before
}

test "a decision waits for each voice that's to be asked, in the order that they were named" {
  var session = Session(opened())
  session.type_lines(["propose Go.", "agree"])

  // Tender is asked next, but Restless was named before it.
  expect session.rule(:decide, 1) fails Refusal.still_to_ask(restless, 1)

  session.type_lines(["pass", "pass", "revisit 1"])
  expect session.rule(:decide, 1) fails Refusal.still_to_ask(restless, 1)

  session.type_lines(["pass"])
  session.rule(:decide, 1)
  expect session.journal.entries.last() == decides(3)
}

test "a ruling restarts the floor's round" {
  var session = Session(opened())
  session.type_lines(List.filled(6, "agree") + ["propose Go.", "pass", "pass", "pass"])
  first = session.turn()
  session.type_lines(["pass", "pass"])
  session.rule(each(Ruling.all), 1)
  expect session.turn() == first
}

test "a name that's taken is refused, and doesn't restart the floor's round" {
  var session = Session(opened())
  session.type_lines(List.filled(6, "agree") + ["pass"])
  before = copy session
  expect session.join("tENDER") fails journal.Problem.name_is_taken
  expect session == before
}

test "a newcomer's opening waits while an objection has no answer" {
  var session = Session(opened())
  session.type_lines(["object No.", "pass"])
  session.join("Afraid")
  expect session.turn() == :reply(Pairing { listener: tender, line: 3 })

  session.type_lines(["pass"])
  expect session.turn() == :reply(Pairing { listener: afraid, line: 3 })

  session.type_lines(each(["agree"][..], ["pass", "withdraw"][..]))
  expect session.turn() == :opening(afraid)
}

test "only the newcomer is asked about a proposal that was agreed" {
  var session = Session(opened())
  session.type_lines(List.filled(6, "agree") + ["propose Go.", "agree", "agree", "agree"])
  session.join("Afraid")
  expect not proposals.is_agreed(session.journal, 1)
  expect session.rule(:decide, 1) fails Refusal.still_to_ask(afraid, 1)

  session.type_lines(["say Help."])
  expect session.turn() == :reply(Pairing { listener: afraid, line: 9 })

  session.type_lines(["agree"])
  expect proposals.is_agreed(session.journal, 1)
}
