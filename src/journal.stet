// The record of a conversation: who said what, in order. It only grows. Everything else, such as
// what's agreed and whose turn it is, is worked out from it, so nothing can fall out of step.
import json { Json }
import unicode
import ./words { Words }

pub type VoiceId = Size  // A position in Journal.voices.
pub type EntryId = Size  // A position in Journal.entries.
pub type ProposalNumber = Int where it >= 1

// A ruling or an arrival is the writer's own, so it has no voice. Every other entry has one.
pub data Entry { voice: VoiceId?, act: Act }

pub type Act =
  | statement(Words)
  | wording(proposal: ProposalNumber, words: Words)  // A new proposal, or an edit of one.
  | response(to: EntryId, response: Response)
  | ruling(on: EntryId, ruling: Ruling)  // On a proposal's current wording.
  | arrival(name: Words)                 // The writer brings in another voice.

// The writer decides on a proposal, or sets it aside.
pub type Ruling = decide | drop

pub type Response =
  | agree(Words?)
  | object(Words)
  | condition(Words)
  | pass      // The voice was asked, and gave no reply.
  | stand     // The voice stands by its own objection.
  | withdraw  // The voice takes back its own objection.
  | revisit   // The voice wants to be asked about a wording again.

pub Entry is Json

pub table Problem | message: Str {
  too_few_voices  | "A choir needs at least two voices."
  name_is_taken   | "There's already a voice with that name."
  entry_misfits   | "An entry doesn't fit the conversation before it."
}

// A reply is a response that answers the line, one way or another.
pub fn Response.is_reply(self) -> Bool { self is :agree(_) | :object(_) | :condition(_) }

// A condition counts as an objection everywhere. Only the way that it's shown differs.
pub fn Entry.is_objection(self) -> Bool { @act is :response(_, :object(_) | :condition(_)) }

pub fn Response.words(self) -> Str? {
  match self {
    :agree(some(words)) | :object(words) | :condition(words) => words
    :agree(none) | :pass | :stand | :withdraw | :revisit => none
  }
}

pub fn Entry.words(self) -> Str? {
  match @act {
    :statement(words) | :wording(_, words) => words
    :response(_, response) => response.words()
    :ruling(_, _) | :arrival(_) => none
  }
}

pub type Journal {
  pub readonly question: Words,
  pub readonly voices: List<Words>,  // Those from the setup, and then each that joined.
  pub readonly entries: List<Entry> = [],
}
  claim @voices.size >= 2

  // No two voices have names that differ only in case, even in an old journal.
  claim every voice, name in @voices {
    every earlier in 0..voice { unicode.name_key(@voices[earlier]) != unicode.name_key(name) }
  }

  // Each voice that joined is one of the voices, and has no line from before it did.
  claim every id, entry in @entries {
    if entry.act is :arrival(name) {
      @voices.has(name) and every earlier in 0..id {
        not (@entries[earlier].voice is some(voice) and @voices.get(voice) == name)
      }
    }
  }

  claim every entry in @entries {
    (entry.voice is none) == (entry.act is :ruling(_, _) | :arrival(_))
      and if entry.voice is some(voice) { voice < @voices.size }
  }

  claim every id, entry in @entries {
    if entry.act is :response(to, _) { to < id }
  }

  // Only another voice can answer an objection, and only its own voice can stand by it or withdraw
  // it.
  claim every entry in @entries {
    if entry.act is :response(to, response) and @entries.get(to) is some(line) {
      (if line.is_objection() and response.is_reply() { entry.voice != line.voice })
        and (if response is :stand | :withdraw { entry.voice == line.voice })
    }
  }

  // A ruling is on what was then the proposal's current wording.
  claim every id, entry in @entries {
    if entry.act is :ruling(on, _) {
      on < id and @entries[on].act is :wording(proposal, _) and every between in on + 1..id {
        not (@entries[between].act is :wording(edited, _) and edited == proposal)
      }
    }
  }

  // Every voice that was there was asked about a wording before the writer decided on it.
  claim every id, entry in @entries {
    if entry.act is :ruling(on, :decide) {
      every voice, name in @voices {
        was_asked_before(@entries, voice, on, id) or joined_after(@entries, name, id)
      }
    }
  }

  // Nothing that has been recorded is ever changed or removed.
  claim every method {
    @question == old @question
      and @voices.size >= old @voices.size
      and @voices[..old @voices.size] == old @voices
      and @entries.size >= old @entries.size
      and @entries[..old @entries.size] == old @entries
  }

pub spec fn was_asked_before(entries: [Entry], voice: Int, wording: Int, end: Int) -> Bool {
  any id, entry in entries {
    id < end
      and entry.voice == voice
      and entry.act is :response(to, :agree(_) | :object(_) | :condition(_) | :pass)
      and to == wording
  }
}

spec fn joined_after(entries: [Entry], name: Str, line: Int) -> Bool {
  any id, entry in entries {
    id > line and entry.act is :arrival(joined) and joined == name
  }
}

// A name that's typed has to pass the stricter test in names.stet. Old journals have names that
// don't, and they still have to open.
fn is_name_taken(voices: [Words], name: Str) -> Bool {
  key = unicode.name_key(name)
  voices.any(voice => unicode.name_key(voice) == key)
}

pub fn Journal.new(take question: Words, take voices: List<Words>) -> Journal {
  if voices.size < 2 { fail Problem.too_few_voices }
  for id, name in voices {
    if is_name_taken(voices[..id], name) { fail Problem.name_is_taken }
  }

  Journal { question, voices }
}

pub fn Journal.record(edit self, take entry: Entry) {
  claim @entries == if succeeds { old @entries + [old entry] } else { old @entries }
  claim @voices
    == if succeeds and (old entry).act is :arrival(name) {
      old @voices + [name]
    } else {
      old @voices
    }

  if not @fits(entry) { fail Problem.entry_misfits }
  if entry.act is :arrival(name) { @voices.push(name) }
  @entries.push(entry)
}

fn Journal.fits(self, entry: Entry) -> Bool {
  voice = entry.voice else return match entry.act {
    :ruling(on, ruling) => @ruling_fits(on, ruling)
    :arrival(name) => not is_name_taken(@voices, name)
    :statement(_) | :wording(_, _) | :response(_, _) => false
  }

  if voice >= @voices.size { return false }
  match entry.act {
    :statement(_) => true
    :wording(proposal, _) => proposal - 1 <= @proposal_count()
    :response(to, response) => @entries.get(to) is some(line) and may_respond(voice, response, line)
    :ruling(_, _) | :arrival(_) => false
  }
}

// A session refuses more than this. It's here so that not even a file that was edited by hand can
// hold a decision on words that a voice never heard.
fn Journal.ruling_fits(self, on: EntryId, ruling: Ruling) -> Bool {
  :wording(proposal, _) = (@entries.get(on) else return false).act else return false
  if @entries[on + 1..].any(later => later.act is :wording(edited, _) and edited == proposal) {
    return false
  }

  if ruling is :drop { return true }
  for voice in 0..@voices.size {
    if @last_response(voice, on, response => response.is_reply() or response is :pass) is none {
      return false
    }
  }

  true
}

fn may_respond(voice: VoiceId, response: Response, line: Entry) -> Bool {
  is_wording = line.act is :wording(_, _)
  match response {
    // A voice doesn't talk to itself, but it does weigh a wording of its own.
    :agree(_) | :object(_) | :condition(_) | :pass =>
      is_wording or (line.voice != voice and line.words() is not none)
    :stand | :withdraw => line.is_objection() and line.voice == voice
    :revisit => is_wording
  }
}

// The voices that were named in the setup.
pub fn Journal.first_voices(self) -> [Words] {
  @voices[..@voices.size - @entries.count(entry => entry.act is :arrival(_))]
}

pub fn Journal.voice_of(self, line: EntryId) -> VoiceId {
  @entries[line].voice else panic("nobody is asked about the writer's line")
}

pub fn Journal.proposal_of(self, wording: EntryId) -> ProposalNumber {
  claim @entries[wording].act is :wording(number, _) and number == result

  :wording(proposal, _) = @entries[wording].act else panic("only a wording has a proposal")
  proposal
}

// Proposals are numbered from 1, with no gaps.
pub fn Journal.proposal_count(self) -> Int {
  claim every entry in @entries {
    if entry.act is :wording(proposal, _) { proposal <= result }
  }

  var count = 0
  for entry in @entries {
    if entry.act is :wording(proposal, _) { count = max(count, proposal) }
  }

  count
}

// The voice's latest response to a line, among those of the wanted kind.
pub fn Journal.last_response(
  self,
  voice: VoiceId,
  line: EntryId,
  is_wanted: fn(Response) -> Bool,
) -> EntryId? {
  @entries.find_last_where(
    entry => entry.voice == voice
      and entry.act is :response(to, response)
      and to == line
      and is_wanted(response)
  )
}

pub fn Journal.last_reply(self, voice: VoiceId, line: EntryId) -> EntryId? {
  @last_response(voice, line, response => response.is_reply())
}
