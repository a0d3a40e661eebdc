// The record of a conversation: who said what, in order. It only grows. Everything else, such as
// what's agreed and whose turn it is, is worked out from it, so nothing can fall out of step.
import json { Json }
import unicode
import ./words { Words }

pub type VoiceId = Size  // A position in Journal.voices.
pub type EntryId = Size  // A position in Journal.entries.
pub type ProposalNumber = Int where it >= 1

pub data Entry { voice: VoiceId, act: Act }

pub type Act =
  | statement(Words)
  | wording(proposal: ProposalNumber, words: Words)  // A new proposal, or an edit of one.
  | response(to: EntryId, response: Response)

pub type Response =
  | agree(Words?)
  | object(Words)
  | condition(Words)
  | pass      // The voice was asked, and gave no reply.
  | stand     // The voice stands by its own objection.
  | withdraw  // The voice takes back its own objection.
  | revisit   // The voice wants to be asked about a wording again.

pub Entry is Json

pub table Problem | message: Str {
  too_few_voices  | "A choir needs at least two voices."
  name_is_taken   | "There's already a voice with that name."
  entry_misfits   | "An entry doesn't fit the conversation before it."
}

// A reply is a response that answers the line, one way or another.
pub fn Response.is_reply(self) -> Bool { self is :agree(_) | :object(_) | :condition(_) }

// A condition counts as an objection everywhere. Only the way that it's shown differs.
pub fn Entry.is_objection(self) -> Bool { @act is :response(_, :object(_) | :condition(_)) }

pub fn Response.words(self) -> Str? {
  match self {
    :agree(some(words)) | :object(words) | :condition(words) => words
    :agree(none) | :pass | :stand | :withdraw | :revisit => none
  }
}

pub fn Entry.words(self) -> Str? {
  match @act {
    :statement(words) | :wording(_, words) => words
    :response(_, response) => response.words()
  }
}

pub type Journal {
  pub readonly question: Words,
  pub readonly voices: List<Words>,
  pub readonly entries: List<Entry> = [],
}
  claim @voices.size >= 2
  claim every entry in @entries { entry.voice < @voices.size }
  claim every id, entry in @entries {
    if entry.act is :response(to, _) { to < id }
  }

  // Only another voice can answer an objection, and only its own voice can stand by it or withdraw
  // it.
  claim every entry in @entries {
    if entry.act is :response(to, response) and @entries.get(to) is some(line) {
      (if line.is_objection() and response.is_reply() { entry.voice != line.voice })
        and (if response is :stand | :withdraw { entry.voice == line.voice })
    }
  }

  // Nothing that has been recorded is ever changed or removed.
  claim every method {
    @question == old @question
      and @voices == old @voices
      and @entries.size >= old @entries.size
      and @entries[..old @entries.size] == old @entries
  }

pub fn is_name_taken(voices: [Words], name: Str) -> Bool {
  key = unicode.name_key(name)
  voices.any(voice => unicode.name_key(voice) == key)
}

pub fn Journal.new(take question: Words, take voices: List<Words>) -> Journal {
  if voices.size < 2 { fail Problem.too_few_voices }
  for id, name in voices {
    if is_name_taken(voices[..id], name) { fail Problem.name_is_taken }
  }

  Journal { question, voices }
}

pub fn Journal.record(edit self, take entry: Entry) {
  claim @entries == if succeeds { old @entries + [old entry] } else { old @entries }

  if not @fits(entry) { fail Problem.entry_misfits }
  @entries.push(entry)
}

fn Journal.fits(self, entry: Entry) -> Bool {
  if entry.voice >= @voices.size { return false }
  match entry.act {
    :statement(_) => true
    :wording(proposal, _) => proposal - 1 <= @proposal_count()
    :response(to, response) =>
      @entries.get(to) is some(line) and may_respond(entry.voice, response, line)
  }
}

fn may_respond(voice: VoiceId, response: Response, line: Entry) -> Bool {
  is_wording = line.act is :wording(_, _)
  match response {
    // A voice doesn't talk to itself, but it does weigh a wording of its own.
    :agree(_) | :object(_) | :condition(_) | :pass =>
      is_wording or (line.voice != voice and line.words() is not none)
    :stand | :withdraw => line.is_objection() and line.voice == voice
    :revisit => is_wording
  }
}

// Proposals are numbered from 1, with no gaps.
pub fn Journal.proposal_count(self) -> Int {
  claim every entry in @entries {
    if entry.act is :wording(proposal, _) { proposal <= result }
  }

  var count = 0
  for entry in @entries {
    if entry.act is :wording(proposal, _) { count = max(count, proposal) }
  }

  count
}

// The voice's latest response to a line, among those of the wanted kind.
pub fn Journal.last_response(
  self,
  voice: VoiceId,
  line: EntryId,
  is_wanted: fn(Response) -> Bool,
) -> EntryId? {
  @entries.find_last_where(
    entry => entry.voice == voice
      and entry.act is :response(to, response)
      and to == line
      and is_wanted(response)
  )
}

pub fn Journal.last_reply(self, voice: VoiceId, line: EntryId) -> EntryId? {
  @last_response(voice, line, response => response.is_reply())
}

pub fn Journal.agrees_with(self, voice: VoiceId, line: EntryId) -> Bool {
  @last_reply(voice, line) is some(reply) and @entries[reply].act is :response(_, :agree(_))
}
