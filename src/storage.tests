// A file that was edited by hand can hold a conversation that no session would have led to, such as
// one with no openings, or with replies to an old wording.
import random
import ./journal { Response }
import ./prompts
import ./samples { brings_in, decides, drops, journal_of, proposes, responds, says }
import ./script
import ./session { Session }

fn any_journal(seed: u32, words: Words) -> Journal {
  responses: List<Response> = [
    :agree(none),
    :agree(words),
    :object(words),
    :condition(words),
    :pass,
    :stand,
    :withdraw,
    :revisit,
  ]
  var rng = random.new(seed), journal = journal_of([])
  for _ in 0..rng.below(60) {
    voice = rng.below(journal.voices.size)
    entry = match rng.below(13) {
      0 => says(voice, words)
      1 => proposes(voice, 1 + rng.below(3), words)
      2 => drops(rng.below(journal.entries.size + 1))
      3 => {
        // Few wordings are put to every voice by chance, so these passes make a decision fit.
        wording =
          journal.entries.find_last_where(entry => entry.act is :wording(_, _)) else continue
        for other in 0..journal.voices.size { journal.record(responds(other, wording, :pass)) }
        decides(wording)
      }
      4 => brings_in("Late {rng.below(3)}")
      else =>
        responds(voice, rng.below(journal.entries.size + 1), responses[rng.below(responses.size)])
    }

    journal.record(entry) catch :entry_misfits {}
  }

  journal
}

test "a journal reads back as it was saved, whatever its words" (seed: u32, words: Words) {
  var journal = Journal(words, ["A {words}", "B {words}", "C {words}"])
  for entry in any_journal(seed, words).entries { journal.record(entry) }
  expect decode(encode(journal)) == journal
}

test "any sound journal can be picked up and brought to its end" (seed: u32) {
  var session = Session(decode(encode(any_journal(seed, "Words.")))), step = 0
  while session.turn() is some(turn) {
    step += 1
    expect step < 400
    name = session.journal.voices[turn.voice(session.journal)]
    expect prompts.for_turn(session.journal, turn).contains("{name}, ")
    expect script.text(session.journal).contains("It stops here") == (turn is not :floor(_))
    _ = session.play(match turn {
      :opening(_) => :say("Hello.")
      :reconsider(_) => :respond(:withdraw)
      :reply(_) | :floor(_) => :respond(:pass)
    })
  }

  expect not script.text(session.journal).contains("Nobody has answered this.")
}
