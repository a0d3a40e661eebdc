import ./journal { Entry, Response }
import ./samples {
  agrees, cautious, decides, drops, journal_of, objects, opened, proposes, responds, restless, says,
  tender,
}

fn asks(listener: VoiceId, line: EntryId) -> Turn { :reply(Pairing { listener, line }) }

// Checks that the journal asks this question, and records what the voice does about it.
fn play(edit journal: Journal, turn: Turn, entry: Entry) {
  expect next_turn(journal) == turn
  journal.record(entry)
}

test "each voice opens, each hears the others, and then the floor goes around" {
  var journal = journal_of([])
  for voice in 0..3 { play(edit journal, :opening(voice), says(voice, "Hello.")) }
  for (listener, line) in [(1, 0), (2, 0), (0, 1), (2, 1), (0, 2), (1, 2)] {
    play(edit journal, asks(listener, line), agrees(listener, line))
  }

  expect next_turn(journal, 0) == :floor(tender)
  expect next_turn(journal, 1) == :floor(cautious)
  expect next_turn(journal, 2) == :floor(restless)
  expect next_turn(journal, 3) is none
}

test "an objection that everyone dodges goes around until its voice withdraws it" {
  var journal = opened()
  journal.record(objects(cautious, 2))
  journal.record(proposes(restless, 1, "Let's talk about something else."))
  for response in [Response.stand, :withdraw] {
    play(edit journal, asks(tender, 3), responds(tender, 3, :pass))
    play(edit journal, asks(restless, 3), responds(restless, 3, :pass))
    play(edit journal, :reconsider(3), responds(cautious, 3, response))
  }

  expect next_turn(journal) == asks(cautious, 4)
}

test "a withdrawn objection isn't replayed to the voice that it was aimed at" {
  var journal = opened()
  journal.record(objects(cautious, 2))
  journal.record(responds(cautious, 3, :withdraw))
  expect next_turn(journal) == asks(restless, 0)
}

test "a quarrel draws in the third voice, and then unwinds" {
  var journal = opened()
  play(edit journal, asks(restless, 0), objects(restless, 0))
  play(edit journal, asks(cautious, 3), objects(cautious, 3))
  play(edit journal, asks(tender, 4), agrees(tender, 4))
  play(edit journal, asks(restless, 4), responds(restless, 4, :pass))
  play(edit journal, :reconsider(4), responds(cautious, 4, :stand))
  play(edit journal, :reconsider(3), responds(restless, 3, :withdraw))
  expect next_turn(journal) == asks(tender, 1)
}

test "an objection that waits again goes to each voice that hasn't passed since it was stood by" {
  var journal = opened()
  play(edit journal, asks(restless, 0), objects(restless, 0))
  play(edit journal, asks(cautious, 3), responds(cautious, 3, :pass))
  play(edit journal, asks(tender, 3), objects(tender, 3))
  has_stood = each(false, true)
  if has_stood { journal.record(responds(restless, 3, :stand)) }

  journal.record(responds(tender, 5, :withdraw))
  if has_stood {
    play(edit journal, asks(cautious, 3), responds(cautious, 3, :pass))
  }

  play(edit journal, asks(tender, 3), responds(tender, 3, :pass))
  expect next_turn(journal) == :reconsider(3)
}

test "a proposal goes to the others, back to an objector, and last to its author" {
  var journal = opened()
  journal.record(proposes(restless, 1, "Go in May."))
  play(edit journal, asks(cautious, 3), objects(cautious, 3))
  play(edit journal, asks(restless, 4), agrees(restless, 4))
  play(edit journal, asks(tender, 3), agrees(tender, 3))
  play(edit journal, asks(cautious, 3), responds(cautious, 3, :pass))
  play(edit journal, asks(restless, 3), agrees(restless, 3))
  expect next_turn(journal) == asks(tender, 0)

  journal.record(responds(tender, 3, :revisit))
  play(edit journal, asks(tender, 3), proposes(tender, 1, "Go in June."))
  expect next_turn(journal) == asks(cautious, 10)
}

// Every voice has heard the openings, and has agreed with Restless's proposal, which is entry 9.
fn all_heard() -> Journal {
  var journal = opened()
  for (listener, line) in [(1, 0), (2, 0), (0, 1), (2, 1), (0, 2), (1, 2)] {
    journal.record(agrees(listener, line))
  }

  journal.record(proposes(restless, 1, "Go in May."))
  for voice in [cautious, tender, restless] { journal.record(agrees(voice, 9)) }
  journal
}

test "after a ruling, the floor goes around from the last voice that wrote" {
  var journal = all_heard()
  journal.record(decides(9))
  expect next_turn(journal, 0) == :floor(tender)
  expect next_turn(journal, 1) == :floor(cautious)
}

test "nobody is asked about a proposal that's set aside, until a voice brings it back" {
  var journal = opened()
  for entry in [proposes(restless, 1, "Go."), agrees(cautious, 3), drops(3)] {
    journal.record(entry)
  }

  expect next_turn(journal) == asks(restless, 0)

  (entry, turn) = each(
    (responds(restless, 3, :revisit), asks(tender, 3)),
    (proposes(tender, 1, "Go in May."), asks(cautious, 6)),
  )
  journal.record(entry)
  expect next_turn(journal) == turn
}

test "an objection still reaches the voice that it was aimed at once its proposal is set aside" {
  var journal = opened()
  for entry in [proposes(restless, 1, "Go."), objects(cautious, 3), agrees(tender, 4), drops(3)] {
    journal.record(entry)
  }

  play(edit journal, asks(restless, 4), responds(restless, 4, :pass))
  expect next_turn(journal) == asks(restless, 0)
}

// Cautious and Tender each stand by an objection, in entries 13 and 16.
fn two_disputes() -> Journal {
  var journal = all_heard()
  for (objector, id) in [(cautious, 13), (tender, 16)] {
    journal.record(objects(objector, 1))
    journal.record(responds(restless, id, :pass))
    journal.record(agrees(if objector == tender { cautious } else { tender }, id))
  }

  for (objector, id) in [(tender, 16), (cautious, 13)] {
    play(edit journal, :reconsider(id), responds(objector, id, :stand))
  }

  journal
}

test "a decision gives each objector the last word, newest first, before any other proposal" {
  var journal = two_disputes()
  for entry in [proposes(tender, 2, "Tell Mum."), decides(9)] { journal.record(entry) }
  play(edit journal, :reconsider(16), responds(tender, 16, :stand))
  play(edit journal, :reconsider(13), responds(cautious, 13, :withdraw))
  expect next_turn(journal) is some(:reply(pairing)) and pairing.line == 21
}

test "the last word is on the latest decision that's in force" {
  var journal = two_disputes()
  journal.record(proposes(tender, 2, "Tell Mum."))
  for voice in 0..3 { journal.record(agrees(voice, 21)) }
  journal.record(decides(9))
  play(edit journal, :reconsider(16), responds(tender, 16, :stand))
  journal.record(decides(21))
  play(edit journal, :reconsider(16), drops(21))
  play(edit journal, :reconsider(13), drops(9))
  expect next_turn(journal) is some(:floor(_))
}
