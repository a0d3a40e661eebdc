import ./samples { agrees, cautious, journal_of, objects, proposes, restless, says, tender }

// Restless is about to be asked about Cautious's opening.
fn opened() -> Session {
  Session(journal_of([
    says(cautious, "Stay."),
    says(restless, "Go."),
    says(tender, "Mum is here."),
  ]))
}

fn Session.type_lines(edit self, lines: [Str]) {
  for line in lines { _ = @play(moves.parse(line)) }
}

test "a move is recorded for the voice whose turn it is" {
  var session = opened()
  session.type_lines(["object No.", "agree"])
  expect session.journal.entries[3..] == [objects(restless, 0), agrees(cautious, 3)]
}

test "a voice can't change the subject from an objection" {
  var session = opened()
  session.type_lines([
    "object No.",
    "propose Wait.",
    "say Look, a bird.",
    "reword 1 Wait a year.",
    "revisit 1",
  ])
  expect session.journal.entries[6] == proposes(cautious, 1, "Wait a year.")
  expect session.turn() == :reply(Pairing { listener: cautious, line: 3 })
}

test "moves that don't fit are refused" {
  var session = opened()
  session.type_lines(["propose Go."])
  expect session.play(moves.parse(each("stand", "withdraw"))) fails Problem.out_of_turn
  expect session.play(moves.parse(each("reword 2 Go!", "revisit 2"))) fails Problem.no_such_proposal
  expect session.play(moves.parse("reword 1 Go.")) fails Problem.same_wording
}

test "the session ends when every voice in a row has nothing to add" {
  var session = opened()
  session.type_lines(List.filled(6, "agree"))
  expect session.play(moves.parse("agree")) fails Problem.out_of_turn

  session.type_lines(["pass", "pass", "say One more thing.", "agree", "agree", "pass", "pass"])
  expect session.turn() is some(:floor(_))

  session.type_lines(["pass"])
  expect session.turn() is none
}
