// A small cast, and short ways to write its conversations, for the other tests.
import ./journal { Entry, EntryId, Journal, ProposalNumber, Response, VoiceId }
import ./words { Words }

pub const cautious: VoiceId = 0
pub const restless: VoiceId = 1
pub const tender: VoiceId = 2
pub const afraid: VoiceId = 3  // Once it has joined.

pub fn journal_of(entries: [Entry]) -> Journal {
  var journal = Journal("Should I move?", ["Cautious", "Restless", "Tender"])
  for entry in entries { journal.record(entry) }
  journal
}

// The openings are entries 0 to 2, and Restless is about to be asked about Cautious's.
pub fn opened() -> Journal {
  journal_of([says(cautious, "Stay."), says(restless, "Go."), says(tender, "Mum is here.")])
}

pub fn says(voice: VoiceId, take words: Words) -> Entry { Entry { voice, act: :statement(words) } }

pub fn proposes(voice: VoiceId, proposal: ProposalNumber, take words: Words) -> Entry {
  Entry { voice, act: :wording(proposal, words) }
}

pub fn responds(voice: VoiceId, to: EntryId, take response: Response) -> Entry {
  Entry { voice, act: :response(to, response) }
}

pub fn agrees(voice: VoiceId, to: EntryId) -> Entry { responds(voice, to, :agree(none)) }

pub fn objects(voice: VoiceId, to: EntryId, take words: Words = "No.") -> Entry {
  responds(voice, to, :object(words))
}

pub fn decides(wording: EntryId) -> Entry { Entry { voice: none, act: :ruling(wording, :decide) } }

pub fn drops(wording: EntryId) -> Entry { Entry { voice: none, act: :ruling(wording, :drop) } }

pub fn brings_in(take name: Words) -> Entry { Entry { voice: none, act: :arrival(name) } }
