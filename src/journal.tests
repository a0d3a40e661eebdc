import ./samples { agrees, cautious, journal_of, objects, proposes, responds, restless, says }

test "a journal needs two voices with different names" {
  expect Journal("Go?", ["Cautious"]) fails :too_few_voices
  expect Journal("Go?", ["Émile", "Restless", "éMILE"]) fails :name_is_taken
  expect Journal("Go?", ["Cautious", "Restless"]).entries.is_empty()
}

test "entries are kept in order" {
  entries = [says(cautious, "Stay."), objects(restless, 0), proposes(restless, 1, "Go.")]
  expect journal_of(entries).entries == entries
  expect journal_of(entries).proposal_count() == 1
}

test "an entry that doesn't fit is refused" {
  var journal = journal_of([says(cautious, "Stay."), objects(restless, 0), agrees(cautious, 1)])
  misfit = each(
    says(3, "I'm nobody."),
    agrees(restless, 3),               // There's no such line yet.
    agrees(restless, 2),               // That line has no words.
    agrees(restless, 1),               // A voice can't answer its own objection.
    responds(cautious, 1, :withdraw),  // Nor can it withdraw another's.
    responds(cautious, 0, :stand),
    responds(restless, 0, :revisit),
    proposes(restless, 2, "This skips a number."),
  )
  expect journal.record(misfit) fails :entry_misfits
  expect journal.entries.size == 3
}
