import ./samples { agrees, cautious, journal_of, objects, proposes, responds, restless, tender }

fn agreed_journal() -> Journal {
  journal_of([
    proposes(restless, 1, "Go."),
    agrees(cautious, 0),
    agrees(tender, 0),
    agrees(restless, 0),
  ])
}

test "a proposal needs every voice, including its author" {
  var journal = journal_of([proposes(restless, 1, "Go."), agrees(cautious, 0), agrees(tender, 0)])
  expect not is_agreed(journal, 1)

  journal.record(agrees(restless, 0))
  expect is_agreed(journal, 1)
  expect not is_agreed(journal, 2)
}

test "a pass, a condition and a withdrawn objection aren't acceptances" {
  var journal = journal_of([proposes(restless, 1, "Go."), agrees(restless, 0), agrees(tender, 0)])
  journal.record(responds(cautious, 0, :pass))
  expect position(journal, cautious, 0) == :undecided

  journal.record(responds(cautious, 0, :condition("If we save first.")))
  journal.record(agrees(restless, 4))
  expect position(journal, cautious, 0) == :objects([4])

  journal.record(responds(cautious, 4, :withdraw))
  expect position(journal, cautious, 0) == :undecided
  expect not is_agreed(journal, 1)
}

test "an edit reopens the question, even when it's edited back" {
  var journal = agreed_journal()
  journal.record(proposes(cautious, 1, "Go next year."))
  expect not is_agreed(journal, 1)

  journal.record(proposes(restless, 1, "Go."))
  expect not is_agreed(journal, 1)
  expect all(journal) == [(1, 5)]
}

test "a voice can change its mind" {
  var journal = agreed_journal()
  journal.record(objects(tender, 0))
  expect not is_agreed(journal, 1)
}

test "another proposal leaves an agreed one alone" {
  var journal = agreed_journal()
  journal.record(proposes(tender, 2, "Tell Mum first."))
  expect is_agreed(journal, 1) and not is_agreed(journal, 2)
  expect all(journal) == [(1, 0), (2, 4)]
}

test "each objection remains until it's withdrawn, or its voice says yes" {
  var journal = journal_of([proposes(restless, 1, "Go.")])
  for voice in [cautious, tender, cautious, cautious] { journal.record(objects(voice, 0)) }
  journal.record(responds(cautious, 0, :pass))
  expect position(journal, cautious, 0) == :objects([1, 3, 4])

  journal.record(responds(cautious, 4, :withdraw))
  expect position(journal, cautious, 0) == :objects([1, 3])

  for entry in [agrees(cautious, 0), objects(cautious, 0)] { journal.record(entry) }
  expect position(journal, cautious, 0) == :objects([8])

  journal.record(responds(cautious, 8, :withdraw))
  expect position(journal, cautious, 0) == :undecided
  expect position(journal, tender, 0) == :objects([2])
}
