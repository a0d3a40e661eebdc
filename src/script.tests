import ./samples {
  agrees, cautious, decides, drops, journal_of, objects, opened, proposes, responds, restless, says,
  tender,
}

test "the script shows every entry, what's agreed and what isn't" {
  journal = journal_of([
    says(cautious, "Stay."),
    objects(restless, 0, "I'm wilting."),
    responds(tender, 1, :agree("You are.")),
    responds(restless, 1, :stand),
    proposes(restless, 1, "Go."),
    proposes(tender, 1, "Visit first."),
    agrees(cautious, 5),
    agrees(restless, 5),
    agrees(tender, 5),
    proposes(restless, 2, "Quit."),
    agrees(restless, 9),
    responds(cautious, 9, :condition("Save first.")),
    responds(tender, 11, :pass),
  ])
  expect text(journal) == """
    A CHOIR OF ONE
    Should I move?
    Voices: Cautious, Restless, Tender

    THE CONVERSATION

    [1] Cautious says:
      | Stay.

    [2] Restless objects to Cautious [1]:
      | I'm wilting.

    [3] Tender agrees with Restless [2]:
      | You are.

    [4] Restless stands by its objection [2].

    [5] Restless puts forward proposal 1:
      | Go.

    [6] Tender rewords proposal 1:
      | Visit first.

    [7] Cautious agrees with proposal 1 [6].

    [8] Restless agrees with proposal 1 [6].

    [9] Tender agrees with proposal 1 [6].

    [10] Restless puts forward proposal 2:
      | Quit.

    [11] Restless agrees with proposal 2 [10].

    [12] Cautious sets a condition for proposal 2 [10]:
      | Save first.

    [13] Tender gives no reply to Cautious [12].

    (It stops here, with more still to be heard.)

    AGREED

    [6] Tender rewords proposal 1:
      | Visit first.
      Every voice can live with it.

    REMAINING DISAGREEMENTS

    [10] Restless puts forward proposal 2:
      | Quit.
      [12] Cautious sets a condition for proposal 2 [10]:
        | Save first.
        Nobody has answered this.
      Restless can live with it.
      Tender hasn't decided.

    [1] Cautious says:
      | Stay.
      [2] Restless objects to Cautious [1]:
        | I'm wilting.

    """
}

test "an edit doesn't hide an unanswered objection to the old wording" {
  journal = journal_of([
    proposes(restless, 1, "Go."),
    objects(cautious, 0, "Too soon."),
    proposes(restless, 1, "Go!"),
  ])
  expect summary(journal).ends_with("    | Too soon.\n    Nobody has answered this.\n")
}

test "a voice that passed, or only withdrew its objection, isn't said to live with a proposal" {
  journal = journal_of([
    proposes(restless, 1, "Go."),
    responds(cautious, 0, :pass),
    objects(tender, 0),
    responds(tender, 2, :withdraw),
    agrees(restless, 0),
  ])
  expect proposal_with_positions(journal, 0) == """
    [1] Restless puts forward proposal 1:
      | Go.
      Cautious hasn't decided.
      Restless can live with it.
      Tender hasn't decided.

    """
}

test "a script that ends before an objector has stood or withdrawn says that it's unfinished" {
  var journal = opened()
  journal.record(objects(restless, 0))
  journal.record(responds(cautious, 3, :pass))
  journal.record(responds(tender, 3, each(:pass, :agree(none))))
  expect agenda.next_turn(journal) == :reconsider(3)
  expect text(journal).contains("\n(It stops here, with more still to be heard.)\n")
}

test "a journal with nothing in it says so" {
  expect summary(journal_of([])) == "AGREED\n\nNothing.\n\nREMAINING DISAGREEMENTS\n\nNothing.\n"
}

test "the writer's lines are numbered with the rest, in no voice's name" {
  var journal = journal_of([proposes(restless, 1, "Go."), proposes(tender, 2, "Wait.")])
  for voice in 0..3 { journal.record(agrees(voice, 1)) }
  for entry in [decides(1), drops(0)] { journal.record(entry) }
  expect text(journal)
    .contains("\n\n[6] (You decide on proposal 2 [2].)\n\n[7] (You set aside proposal 1 [1].)\n\n")
}

test "proposals that are set aside move to the end, and objections that grew out of one stay" {
  var journal = journal_of([
    proposes(restless, 1, "Go."),
    objects(cautious, 0, "Too soon."),
    objects(restless, 1, "It's always too soon."),
    agrees(tender, 2),
    proposes(tender, 2, "Wait."),
    agrees(cautious, 4),
    responds(restless, 4, :agree("For a year.")),
    agrees(tender, 4),
  ])
  for entry in [drops(4), drops(0)] { journal.record(entry) }
  expect summary(journal) == """
    AGREED

    Nothing.

    REMAINING DISAGREEMENTS

    [2] Cautious objects to proposal 1 [1]:
      | Too soon.
      [3] Restless objects to Cautious [2]:
        | It's always too soon.

    SET ASIDE

    [1] Restless puts forward proposal 1:
      | Go.
      [2] Cautious objects to proposal 1 [1]:
        | Too soon.
      Restless hasn't decided.
      Tender hasn't decided.

    [5] Tender puts forward proposal 2:
      | Wait.
      Cautious can live with it.
      Restless can live with it.
      [7] Restless agrees with proposal 2 [5]:
        | For a year.
      Tender can live with it.

    """
}

test "a proposal that's revisited comes back with every voice's position" {
  var journal = journal_of([proposes(restless, 1, "Go."), agrees(tender, 0), objects(cautious, 0)])
  journal.record(agrees(tender, 2))
  before = summary(journal)
  for entry in [drops(0), responds(tender, 0, :revisit)] { journal.record(entry) }
  expect summary(journal) == before
}

test "a decision comes first, names each voice that hasn't said yes, and hides no objection" {
  var journal = journal_of([
    proposes(restless, 1, "Go."),
    objects(cautious, 0, "Too soon."),
    agrees(tender, 1),
    responds(cautious, 0, :pass),
    responds(tender, 0, :pass),
    agrees(restless, 0),
    proposes(tender, 2, "Tell Mum."),
  ])
  for voice in 0..3 { journal.record(agrees(voice, 6)) }
  before = summary(journal)
  for entry in [decides(6), decides(0)] { journal.record(entry) }
  expect summary(journal) == """
    DECIDED

    [1] Restless puts forward proposal 1:
      | Go.
      It isn't agreed: there's no yes from Cautious, Tender.

    [7] Tender puts forward proposal 2:
      | Tell Mum.
      It is agreed.

    {before}
    """
}
