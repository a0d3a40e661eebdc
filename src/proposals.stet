// Each voice's position on each proposal. A voice replies to a wording and not to a proposal, so an
// edit leaves every earlier reply behind without having to clear it.
import ./journal { EntryId, Journal, ProposalNumber, VoiceId }
import ./objections

pub type Position = accepts(EntryId) | objects(Objections) | undecided

type Objections = List<EntryId> where not it.is_empty()  // Oldest first.

// The entry is a wording of the proposal, and no later entry is.
pub spec fn is_latest_wording(journal: Journal, proposal: Int, id: Int) -> Bool {
  0 <= id < journal.entries.size
    and journal.entries[id].act is :wording(number, _)
    and number == proposal
    and every later in id + 1..journal.entries.size {
      not (journal.entries[later].act is :wording(other, _) and other == proposal)
    }
}

// The voice agreed to this very wording, and hasn't objected or set a condition since.
pub spec fn has_accepted(journal: Journal, voice: Int, wording: Int) -> Bool {
  any id, entry in journal.entries {
    entry.voice == voice
      and entry.act is :response(to, :agree(_))
      and to == wording
      and every later in id + 1..journal.entries.size {
        not (journal.entries[later].voice == voice
          and journal.entries[later].act is :response(about, :object(_) | :condition(_))
          and about == wording)
      }
  }
}

pub spec fn everyone_has_accepted(journal: Journal, proposal: Int) -> Bool {
  any wording in 0..journal.entries.size {
    is_latest_wording(journal, proposal, wording)
      and every voice in 0..journal.voices.size { has_accepted(journal, voice, wording) }
  }
}

// The entry is the voice's yes to this wording, which it hasn't replied to again.
pub spec fn still_accepts(journal: Journal, voice: Int, wording: Int, id: Int) -> Bool {
  journal.entries.get(id) is some(entry)
    and entry.voice == voice
    and entry.act is :response(to, :agree(_))
    and to == wording
    and has_not_replied_since(journal, voice, wording, id)
}

// The entry is the voice's objection to this wording, which it has neither withdrawn nor followed
// with a yes.
pub spec fn still_objects(journal: Journal, voice: Int, wording: Int, id: Int) -> Bool {
  journal.entries.get(id) is some(entry)
    and entry.voice == voice
    and entry.act is :response(to, :object(_) | :condition(_))
    and to == wording
    and not objections.was_withdrawn(journal, id)
    and every later, next in journal.entries {
      not (later > id
        and next.voice == voice
        and next.act is :response(about, :agree(_))
        and about == wording)
    }
}

spec fn has_not_replied_since(journal: Journal, voice: Int, wording: Int, id: Int) -> Bool {
  every later, entry in journal.entries {
    not (later > id
      and entry.voice == voice
      and entry.act is :response(about, :agree(_) | :object(_) | :condition(_))
      and about == wording)
  }
}

pub fn current_wording(journal: Journal, proposal: Int) -> EntryId? {
  journal.entries.find_last_where(entry => entry.act is :wording(number, _) and number == proposal)
}

// Each proposal's number and current wording, in order.
pub fn all(journal: Journal) -> List<(ProposalNumber, EntryId)> {
  claim every at, (proposal, wording) in result {
    proposal == at + 1 and is_latest_wording(journal, proposal, wording)
  }

  claim every entry in journal.entries {
    if entry.act is :wording(proposal, _) { proposal <= result.size }
  }

  var found = List<(ProposalNumber, EntryId)>()
  for proposal in 1..=journal.proposal_count() {
    wording = current_wording(journal, proposal) else panic("proposal numbers have no gaps")
    found.push((proposal, wording))
  }

  found
}

// Withdrawing an objection isn't accepting, so a voice that has withdrawn them all is undecided.
pub fn position(journal: Journal, voice: VoiceId, wording: EntryId) -> Position {
  claim (result is :accepts(_)) == has_accepted(journal, voice, wording)
  claim if result is :accepts(yes) { still_accepts(journal, voice, wording, yes) }
  claim every id in 0..journal.entries.size {
    (result is :objects(found) and found.has(id)) == still_objects(journal, voice, wording, id)
  }

  reply = journal.last_reply(voice, wording) else return :undecided
  if not journal.entries[reply].is_objection() { return :accepts(reply) }
  remaining = remaining_objections(journal, voice, wording)
  if remaining.is_empty() { :undecided } else { :objects(remaining) }
}

fn remaining_objections(journal: Journal, voice: VoiceId, wording: EntryId) -> List<EntryId> {
  claim every id: EntryId { result.has(id) == still_objects(journal, voice, wording, id) }

  var found = List<EntryId>()
  for id in wording + 1..journal.entries.size {
    invariant every objection: EntryId {
      found.has(objection) == objects_until(journal, voice, wording, objection, id)
    }

    entry = journal.entries[id]
    if entry.voice != voice { continue }
    match entry.act {
      :response(to, :object(_) | :condition(_)) if to == wording => found.push(id)
      :response(to, :agree(_)) if to == wording => found.clear()
      :response(to, :withdraw) => found.retain(objection => objection != to)
      else => {}
    }
  }

  found
}

spec fn objects_until(journal: Journal, voice: Int, wording: Int, id: Int, end: Int) -> Bool {
  id < end
    and journal.entries.get(id) is some(entry)
    and entry.voice == voice
    and entry.act is :response(to, :object(_) | :condition(_))
    and to == wording
    and every later, next in journal.entries {
      if id < later < end and next.voice == voice {
        not (next.act is :response(about, :agree(_)) and about == wording)
          and not (next.act is :response(taken_back, :withdraw) and taken_back == id)
      }
    }
}

// The voice's latest reply to the proposal, if that's an objection that an edit has left behind and
// that wasn't withdrawn.
pub fn objection_before_edit(journal: Journal, voice: VoiceId, wording: EntryId) -> EntryId? {
  proposal = journal.proposal_of(wording)
  reply = try journal.entries.find_last_where(
    entry => entry.voice == voice
      and entry.act is :response(to, response)
      and response.is_reply()
      and journal.entries[to].act is :wording(number, _)
      and number == proposal
  )

  :response(objected_to, :object(_) | :condition(_)) = journal.entries[reply].act else return none
  if objected_to < wording and not objections.is_withdrawn(journal, reply) { reply } else { none }
}

pub fn without_yes(journal: Journal, wording: EntryId) -> List<VoiceId> {
  claim every voice: VoiceId {
    result.has(voice) == (voice < journal.voices.size and not has_accepted(journal, voice, wording))
  }

  var voices = List<VoiceId>()
  for voice in 0..journal.voices.size {
    if position(journal, voice, wording) is not :accepts(_) { voices.push(voice) }
  }

  voices
}

pub fn is_agreed(journal: Journal, proposal: Int) -> Bool {
  claim result == everyone_has_accepted(journal, proposal)

  // Whoever had accepted the proposal before, an edit reopens it.
  claim if journal.entries.last() is some(last)
      and last.act is :wording(edited, _)
      and edited == proposal {
    not result
  }

  wording = current_wording(journal, proposal) else return false
  for voice in 0..journal.voices.size {
    if position(journal, voice, wording) is not :accepts(_) { return false }
  }

  true
}
