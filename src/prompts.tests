import ./agenda
import ./samples {
  agrees, cautious, decides, drops, objects, opened, proposes, responds, restless, tender,
}

// Restless's proposal is shown as [4].
fn proposed() -> Journal {
  var journal = opened()
  journal.record(proposes(restless, 1, "Go in May."))
  journal
}

fn next_prompt(journal: Journal) -> Text {
  for_turn(journal, agenda.next_turn(journal) else panic("the floor is still open"))
}

test "an objection is replayed with what it's about, and with any newer wording" {
  var journal = proposed()
  journal.record(objects(cautious, 3, "Too soon."))
  journal.record(proposes(restless, 1, "Go in June."))
  expect next_prompt(journal) == """
    [4] Restless puts forward proposal 1:
      | Go in May.
      [5] Cautious objects to proposal 1 [4]:
        | Too soon.
    [6] Restless rewords proposal 1:
      | Go in June.
    Restless, Cautious is waiting for an answer. What do you say to Cautious?
    (agree [WORDS], object WORDS, condition WORDS or pass; you can first reword 1 WORDS)

    """
}

test "an objection to an earlier wording is replayed until its voice replies or withdraws it" {
  var journal = proposed()
  for entry in [
    objects(cautious, 3, "Too dear."),
    proposes(restless, 1, "Go in June."),
    responds(restless, 4, :agree("I'll sell the car.")),
    responds(cautious, 5, :pass),
    proposes(cautious, 1, "Go in July."),
  ] {
    journal.record(entry)
  }

  turn: Turn = :reply(Pairing { listener: cautious, line: 8 })
  expect for_turn(journal, turn) == """
    [5] Cautious objects to proposal 1 [4]:
      | Too dear.
      [7] Restless agrees with Cautious [5]:
        | I'll sell the car.
    [9] Cautious rewords proposal 1:
      | Go in July.
      Cautious hasn't decided.
      Restless hasn't decided.
      Tender hasn't decided.
    Cautious, these are your words. Can you live with them yourself?
    (agree [WORDS], object WORDS, condition WORDS or pass)

    """

  journal.record(each(agrees(cautious, 8), objects(cautious, 8), responds(cautious, 4, :withdraw)))
  expect for_turn(journal, turn).starts_with("[9] ")
}

test "an objector is told whether it was answered" {
  var journal = proposed()
  for entry in [objects(cautious, 1), responds(restless, 4, :pass), responds(tender, 4, :pass)] {
    journal.record(entry)
  }

  expect next_prompt(journal).contains("Cautious, nobody has answered you")

  for entry in [responds(cautious, 4, :stand), responds(tender, 4, :agree("Quite."))] {
    journal.record(entry)
  }

  expect next_prompt(journal).contains("    | Quite.\nCautious, you've been answered.")
}

test "agreement is announced when the last voice accepts, and can be revisited" {
  var journal = proposed()
  for voice in [cautious, tender] {
    journal.record(agrees(voice, 3))
    expect news(journal).is_empty()
  }

  expect next_prompt(journal).contains("Restless, these are your words.")
  journal.record(agrees(restless, 3))
  expect news(journal) is [text] and text.starts_with("Proposal 1 is agreed")

  journal.record(responds(tender, 3, :revisit))
  expect news(journal).is_empty()
  expect next_prompt(journal).contains("Tender, can you still live with proposal 1?")
}

test "the author's yes isn't announced as agreement when another voice passed" {
  var journal = proposed()
  for entry in [responds(cautious, 3, :pass), agrees(tender, 3), agrees(restless, 3)] {
    journal.record(entry)
  }

  expect news(journal).is_empty()
}

test "each ruling is announced, and so is a decision that lapses" {
  var journal = proposed()
  for voice in 0..3 { journal.record(agrees(voice, 3)) }
  journal.record(decides(3))
  expect news(journal) == ["You've decided on proposal 1."]

  journal.record(drops(3))
  expect news(journal) == [
    "Proposal 1 is set aside. To bring it back, a voice can reword or revisit it.",
    "Your decision on proposal 1 has lapsed.",
  ]
}

test "the decided wording is replayed only to an objector that's asked because of it" {
  var journal = proposed()
  for entry in [objects(cautious, 1), responds(restless, 4, :pass), agrees(tender, 4)] {
    journal.record(entry)
  }

  for voice in 0..3 { journal.record(agrees(voice, 3)) }
  undecided = next_prompt(journal)
  journal.record(decides(3))
  expect next_prompt(journal) == undecided

  for entry in [responds(cautious, 4, :stand), decides(3)] { journal.record(entry) }
  expect next_prompt(journal) == """
    [4] Restless puts forward proposal 1:
      | Go in May.
    [5] Cautious objects to Restless [2]:
      | No.
      [7] Tender agrees with Cautious [5].
    Cautious, proposal 1 has been decided on. Does your objection still stand?
    (stand or withdraw)

    """
}
