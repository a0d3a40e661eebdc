import ./samples { agrees, cautious, journal_of, objects, responds, restless, says, tender }

test "a line goes to the voice that has replied to its speaker least" {
  var journal = journal_of([says(cautious, "Stay."), says(cautious, "Please.")])
  candidates = for_line(journal, 1)
  expect most_avoided(journal, candidates) == Pairing { listener: restless, line: 1 }

  journal.record(each(agrees(restless, 0), objects(restless, 0)))
  expect most_avoided(journal, candidates) == Pairing { listener: tender, line: 1 }
}

test "a pass leaves a pairing as avoided as it was" {
  journal = journal_of([says(cautious, "Stay."), responds(restless, 0, :pass)])
  expect reply_count(journal, Pairing { listener: restless, line: 0 }) == 0
}

test "being replied to isn't the same as replying" {
  journal = journal_of([says(cautious, "Stay."), agrees(restless, 0)])
  expect reply_count(journal, Pairing { listener: restless, line: 0 }) == 1
  expect reply_count(journal, Pairing { listener: cautious, line: 1 }) == 0
}
