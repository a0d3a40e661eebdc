import ./samples {
  afraid, agrees, brings_in, cautious, decides, drops, journal_of, objects, proposes, responds,
  restless, says, tender,
}

// The writer decides, in entry 6, over Cautious's objection.
fn decided() -> Journal {
  journal_of([
    proposes(restless, 1, "Go."),
    objects(cautious, 0),
    agrees(tender, 1),
    responds(cautious, 0, :pass),
    responds(tender, 0, :pass),
    agrees(restless, 0),
    decides(0),
  ])
}

test "a decision lapses at an edit, a new objection or a setting aside, and says so once" {
  var journal = decided()
  expect decision_in_force(journal, 1) == 6 and newly_lapsed(journal).is_empty()

  journal.record(
    each(
      proposes(tender, 1, "Go in May."),
      objects(cautious, 0),
      responds(restless, 0, :condition("By June.")),
      drops(0),
    )
  )
  expect decision_in_force(journal, 1) is none and newly_lapsed(journal) == [1]

  journal.record(proposes(tender, 1, "Go."))
  expect decision_in_force(journal, 1) is none and newly_lapsed(journal).is_empty()
}

test "nothing else ends a decision" {
  var journal = decided()
  for entry in [
    responds(tender, 0, :revisit),
    agrees(tender, 0),
    responds(tender, 0, :pass),
    objects(restless, 1),
    says(cautious, "I'm uneasy."),
    proposes(cautious, 2, "Stay."),
    objects(restless, 12),
    proposes(cautious, 2, "Stay a year."),
    drops(14),
  ] {
    journal.record(entry)
    expect decision_in_force(journal, 1) == 6 and newly_lapsed(journal).is_empty()
  }
}

test "only deciding again restores a decision" {
  var journal = decided()
  (lapse, undoing) = each(
    (objects(tender, 0), responds(tender, 7, :withdraw)),
    (objects(tender, 0), agrees(tender, 0)),
    (drops(0), responds(tender, 0, :revisit)),
  )
  for entry in [lapse, undoing] { journal.record(entry) }
  expect decision_in_force(journal, 1) is none

  journal.record(decides(0))
  expect decision_in_force(journal, 1) == 9
}

test "every decision lapses when a voice joins, and is made again only once it has been asked" {
  var journal = decided()
  for entry in [proposes(tender, 2, "Wait."), proposes(tender, 3, "Tell Mum.")] {
    journal.record(entry)
  }

  for voice in 0..3 { journal.record(agrees(voice, 8)) }
  for entry in [decides(8), brings_in("Afraid")] { journal.record(entry) }
  expect newly_lapsed(journal) == [1, 3] and latest_decision(journal) is none
  expect journal.record(decides(8)) fails :entry_misfits

  journal.record(agrees(afraid, 8))
  expect newly_lapsed(journal).is_empty() and latest_decision(journal) is none

  journal.record(decides(8))
  expect decision_in_force(journal, 3) == 15 and decision_in_force(journal, 1) is none
}
