// Which voices have been avoiding each other.
import ./journal { EntryId, Journal, VoiceId }

// A line, and a voice that it could be replayed to.
pub data Pairing { listener: VoiceId, line: EntryId }

// The rule in README.md's terms: the fewer times, the more the pairing has been avoided.
pub spec fn times_replied(journal: Journal, pairing: Pairing) -> Int {
  line = journal.entries.get(pairing.line) else return 0
  journal.entries.count(
    entry => entry.voice == pairing.listener
      and entry.act is :response(to, :agree(_) | :object(_) | :condition(_))
      and journal.entries.get(to) is some(earlier)
      and earlier.voice == line.voice
  )
}

// How often the listener has replied to the line's voice. A pass doesn't count, so dodging a voice
// keeps that pairing at the front of the queue.
pub fn reply_count(journal: Journal, pairing: Pairing) -> Int {
  claim result == times_replied(journal, pairing)

  speaker = journal.voice_of(pairing.line)
  journal.entries.count(
    entry => entry.voice == pairing.listener
      and entry.act is :response(to, response)
      and response.is_reply()
      and journal.entries[to].voice == speaker
  )
}

// A tie goes to the first candidate.
pub fn most_avoided(journal: Journal, candidates: [Pairing]) -> Pairing? {
  require every candidate in candidates { candidate.line < journal.entries.size }
  claim (result is none) == candidates.is_empty()
  claim if result is some(chosen) {
    candidates.has(chosen) and every other in candidates {
      times_replied(journal, chosen) <= times_replied(journal, other)
    }
  }

  candidates.min_by(candidate => reply_count(journal, candidate))
}

// Pairs the line with each voice but its own.
pub fn for_line(journal: Journal, line: EntryId) -> List<Pairing> {
  require line < journal.entries.size
  claim every pairing: Pairing {
    result.has(pairing)
      == (pairing.line == line
        and pairing.listener < journal.voices.size
        and pairing.listener != journal.entries[line].voice)
  }

  var pairings = List<Pairing>()
  for listener in 0..journal.voices.size {
    if listener != journal.entries[line].voice { pairings.push(Pairing { listener, line }) }
  }

  pairings
}
