// What has become of the writer's own lines. Like a reply, a ruling is on a wording and not on a
// proposal, so an edit leaves it behind. A decision is in force until it lapses.
import ./journal { Entry, EntryId, Journal, ProposalNumber, was_asked_before }
import ./proposals { is_latest_wording }

// The writer set this wording aside, and it hasn't been taken up since. A session only takes it up
// by a revisit, but in a file that was edited by hand a later ruling may too.
pub spec fn lies_aside(journal: Journal, wording: Int) -> Bool {
  lies_aside_at(journal, wording, journal.entries.size)
}

spec fn lies_aside_at(journal: Journal, wording: Int, end: Int) -> Bool {
  any id, entry in journal.entries {
    id < end
      and entry.act is :ruling(on, :drop)
      and on == wording
      and every later, next in journal.entries {
        not (id < later < end
          and next.act is :response(to, :revisit) | :ruling(to, _)
          and to == wording)
      }
  }
}

// The wordings that are set aside. They're found in one pass, since every turn needs them all.
pub fn set_aside(journal: Journal) -> Set<EntryId> {
  claim every wording: EntryId { result.has(wording) == lies_aside(journal, wording) }

  var found = Set<EntryId>()
  for id, entry in journal.entries {
    invariant every wording: EntryId { found.has(wording) == lies_aside_at(journal, wording, id) }

    match entry.act {
      :ruling(on, :drop) => found.add(on)
      :ruling(to, :decide) | :response(to, :revisit) => _ = found.swap_remove(to)
      :statement(_) | :wording(_, _) | :response(_, _) | :arrival(_) => {}
    }
  }

  found
}

// The entry is the writer's decision on the proposal. Up to `end`, the proposal hasn't been
// reworded, objected to, given a condition or ruled on again, and no voice has joined.
pub spec fn is_in_force_until(journal: Journal, proposal: Int, id: Int, end: Int) -> Bool {
  id < end
    and journal.entries.get(id) is some(entry)
    and entry.act is :ruling(on, :decide)
    and is_wording_of(journal, proposal, on)
    and every later, next in journal.entries {
      if id < later < end {
        next.act is not :arrival(_)
          and not is_wording_of(journal, proposal, later)
          and not (next.act is :response(to, :object(_) | :condition(_)) | :ruling(to, _)
            and is_wording_of(journal, proposal, to))
      }
    }
}

pub spec fn is_decided(journal: Journal, proposal: Int) -> Bool {
  any id in 0..journal.entries.size {
    is_in_force_until(journal, proposal, id, journal.entries.size)
  }
}

// The entry is a decision that's still in force, on any proposal.
pub spec fn is_in_force(journal: Journal, id: Int) -> Bool {
  journal.entries.get(id) is some(entry)
    and entry.act is :ruling(on, _)
    and journal.entries.get(on) is some(line)
    and line.act is :wording(proposal, _)
    and is_in_force_until(journal, proposal, id, journal.entries.size)
}

spec fn is_wording_of(journal: Journal, proposal: Int, id: Int) -> Bool {
  journal.entries.get(id) is some(entry) and entry.act is :wording(number, _) and number == proposal
}

pub fn decision_in_force(journal: Journal, proposal: ProposalNumber) -> EntryId? {
  claim (result is not none) == is_decided(journal, proposal)
  claim every id: EntryId {
    (result == id) == is_in_force_until(journal, proposal, id, journal.entries.size)
  }

  // The writer is never held to words that have changed or were set aside, that a voice hadn't
  // heard, or that one has objected to since.
  claim if result is some(id) {
    journal.entries[id].act is :ruling(wording, :decide)
      and is_latest_wording(journal, proposal, wording)
      and not lies_aside(journal, wording)
      and every voice in 0..journal.voices.size {
        was_asked_before(journal.entries, voice, wording, id)
      }
      and every later, entry in journal.entries {
        not (later > id
          and entry.act is :response(to, :object(_) | :condition(_))
          and to == wording)
      }
  }

  decision_before(journal, proposal, journal.entries.size)
}

// Says whether some proposal is neither decided nor set aside.
pub fn has_proposal_left(journal: Journal) -> Bool {
  aside = set_aside(journal)
  proposals.all(journal).any(
    ((proposal, wording)) => decision_in_force(journal, proposal) is none and not aside.has(wording)
  )
}

// The latest of the decisions that are in force.
pub fn latest_decision(journal: Journal) -> EntryId? {
  claim if result is some(latest) { is_in_force(journal, latest) }
  claim every id in 0..journal.entries.size {
    if is_in_force(journal, id) { result is some(latest) and id <= latest }
  }

  for id, entry in reverse journal.entries {
    :ruling(on, :decide) = entry.act else continue
    if decision_in_force(journal, journal.proposal_of(on)) == id { return id }
  }

  none
}

// The proposals whose decisions the newest entry has ended, in order.
pub fn newly_lapsed(journal: Journal) -> List<ProposalNumber> {
  claim every proposal: ProposalNumber {
    result.has(proposal)
      == (not is_decided(journal, proposal) and any id in 0..journal.entries.size {
        is_in_force_until(journal, proposal, id, journal.entries.size - 1)
      })
  }

  newest = journal.entries.last() else return []
  var lapsed = List<ProposalNumber>()
  for proposal in 1..=journal.proposal_count() {
    if is_at_stake(journal, proposal, newest)
        and decision_before(journal, proposal, journal.entries.size - 1) is not none
        and decision_in_force(journal, proposal) is none {
      lapsed.push(proposal)
    }
  }

  lapsed
}

// The decision that was in force when the journal had only this many entries.
fn decision_before(journal: Journal, proposal: ProposalNumber, size: Size) -> EntryId? {
  claim every id: EntryId {
    (result == id) == is_in_force_until(journal, proposal, id, size)
  }

  last = try journal.entries[..size].find_last_where(entry => is_at_stake(journal, proposal, entry))
  if journal.entries[last].act is :ruling(_, :decide) { last } else { none }
}

// Says whether the entry makes a decision on the proposal, or would end one.
fn is_at_stake(journal: Journal, proposal: ProposalNumber, entry: Entry) -> Bool {
  match entry.act {
    :wording(number, _) => number == proposal
    :response(to, :object(_) | :condition(_)) | :ruling(to, _) =>
      journal.entries[to].act is :wording(number, _) and number == proposal
    :arrival(_) => true  // The newcomer wasn't asked before the writer decided.
    :response(_, _) | :statement(_) => false
  }
}
