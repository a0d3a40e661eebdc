import ./samples {
  afraid, agrees, brings_in, cautious, decides, drops, journal_of, objects, proposes, responds,
  restless, says, tender,
}

test "a journal needs two voices with different names" {
  expect Journal("Go?", ["Cautious"]) fails :too_few_voices
  expect Journal("Go?", ["Émile", "Restless", "éMILE"]) fails :name_is_taken
  expect Journal("Go?", ["Cautious", "Restless"]).entries.is_empty()
}

test "entries are kept in order" {
  entries = [says(cautious, "Stay."), objects(restless, 0), proposes(restless, 1, "Go.")]
  expect journal_of(entries).entries == entries
  expect journal_of(entries).proposal_count() == 1
}

test "an entry that doesn't fit is refused" {
  var journal = journal_of([says(cautious, "Stay."), objects(restless, 0), agrees(cautious, 1)])
  misfit = each(
    says(3, "I'm nobody."),
    agrees(restless, 3),               // There's no such line yet.
    agrees(restless, 2),               // That line has no words.
    agrees(restless, 1),               // A voice can't answer its own objection.
    responds(cautious, 1, :withdraw),  // Nor can it withdraw another's.
    responds(cautious, 0, :stand),
    responds(restless, 0, :revisit),
    proposes(restless, 2, "This skips a number."),
  )
  expect journal.record(misfit) fails :entry_misfits
  expect journal.entries.size == 3
}

test "a ruling is no voice's, is on a current wording, and takes no reply" {
  var journal = journal_of([
    says(cautious, "Stay."),
    proposes(restless, 1, "Go."),
    proposes(restless, 1, "Go in May."),
    drops(2),
  ])
  misfit = each(
    Entry { voice: cautious, act: :ruling(2, :drop) },
    Entry { voice: none, act: :statement("I'm nobody.") },
    Entry { voice: none, act: :response(2, :agree(none)) },
    drops(each(0, 1, 3, 4)),
    responds(tender, 3, each(:agree(none), :object("No."), :pass, :stand, :withdraw, :revisit)),
  )
  expect journal.record(misfit) fails :entry_misfits
}

test "a decision doesn't fit until every voice has been asked about the wording" {
  var journal = journal_of([proposes(restless, 1, "Go."), agrees(restless, 0), objects(tender, 0)])
  journal.record(responds(cautious, 0, :revisit))
  expect journal.record(decides(0)) fails :entry_misfits

  journal.record(responds(cautious, 0, :pass))
  journal.record(decides(0))
  expect journal.entries.last() == decides(0)
}

test "a voice that joins is named last, and has no line until then" {
  var journal = journal_of([says(cautious, "Stay.")])
  expect journal.record(says(afraid, "Help.")) fails :entry_misfits

  for entry in [brings_in("Afraid"), says(afraid, "Help.")] { journal.record(entry) }
  expect journal.voices == ["Cautious", "Restless", "Tender", "Afraid"]
  expect journal.first_voices() == ["Cautious", "Restless", "Tender"]
  expect journal.entries == [says(cautious, "Stay."), brings_in("Afraid"), says(afraid, "Help.")]
}

test "an arrival is no voice's, needs a free name, and takes no reply" {
  var journal = journal_of([brings_in("Émile")])
  before = copy journal
  misfit = each(
    Entry { voice: cautious, act: :arrival("Afraid") },
    brings_in(each("Tender", "TENDER", "éMILE", "E\u{301}mile")),
    responds(tender, 0, each(:agree(none), :object("No."), :pass, :stand, :withdraw, :revisit)),
    drops(0),
  )
  expect journal.record(misfit) fails :entry_misfits
  expect journal == before
}
