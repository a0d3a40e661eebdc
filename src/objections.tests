import ./samples {
  agrees, cautious, journal_of, objects, proposes, responds, restless, says, tender,
}

test "an objection waits until another voice replies, or it's withdrawn" {
  var journal = journal_of([says(cautious, "Stay.")])
  journal.record(responds(restless, 0, each(:object("No."), :condition("For a year."))))
  journal.record(responds(cautious, 1, :pass))
  journal.record(responds(restless, 1, :stand))
  expect oldest_unanswered(journal) == 1

  journal.record(each(agrees(tender, 1), responds(restless, 1, :withdraw)))
  expect oldest_unanswered(journal) is none
}

test "an objection can answer another, and then waits in its turn" {
  journal = journal_of([
    says(cautious, "Stay."),
    objects(restless, 0),
    objects(tender, 0),
    objects(cautious, 1),
  ])
  expect oldest_unanswered(journal) == 2
  expect is_unanswered(journal, 3)
}

test "editing a proposal doesn't answer an objection to it" {
  journal =
    journal_of([proposes(restless, 1, "Go."), objects(cautious, 0), proposes(restless, 1, "Go!")])
  expect oldest_unanswered(journal) == 1
  expect not is_dispute(journal, 1)
}

test "only the two voices in a dispute can end it" {
  var journal = journal_of([says(cautious, "Stay."), objects(restless, 0), agrees(tender, 1)])
  expect is_dispute(journal, 1)

  journal.record(each(agrees(cautious, 1), responds(restless, 1, :withdraw)))
  expect not is_dispute(journal, 1)
}

test "nothing is left to dispute once the line that was objected to is withdrawn" {
  var journal = journal_of([says(cautious, "Stay."), objects(restless, 0), objects(cautious, 1)])
  expect is_dispute(journal, 2)

  journal.record(responds(restless, 1, :withdraw))
  expect not is_dispute(journal, 2)
}

test "an objection whose only answer is withdrawn waits again, unless it's withdrawn too" {
  var journal = journal_of([says(cautious, "Stay."), objects(restless, 0), objects(cautious, 1)])
  for entry in [responds(restless, 1, :stand), responds(cautious, 2, :withdraw)] {
    journal.record(entry)
  }

  expect oldest_unanswered(journal) == 1

  journal.record(responds(restless, 1, :withdraw))
  expect oldest_unanswered(journal) is none
}

test "a withdrawn answer isn't a new answer, and doesn't undo an earlier one" {
  journal = journal_of([
    says(cautious, "Stay."),
    objects(restless, 0),
    agrees(cautious, 1),
    responds(restless, 1, :stand),
    objects(cautious, 1),
    responds(cautious, 4, :withdraw),
  ])
  expect answers(journal, 1) == [2]
  expect not has_new_answer(journal, 1) and not is_dispute(journal, 1)
}
