// What has become of the writer's own lines. Like a reply, a ruling is on a wording and not on a
// proposal, so an edit leaves it behind.
import ./journal { Entry, EntryId, Journal, ProposalNumber }
import ./proposals

// The writer set this wording aside, and it hasn't been taken up since. A session only takes it up
// by a revisit, but in a file that was edited by hand a later ruling may too.
pub spec fn lies_aside(journal: Journal, wording: Int) -> Bool {
  any id, entry in journal.entries {
    entry.act is :ruling(on, :drop) and on == wording and every later, next in journal.entries {
      not (later > id and next.act is :response(to, :revisit) | :ruling(to, _) and to == wording)
    }
  }
}

pub fn is_set_aside(journal: Journal, wording: EntryId) -> Bool {
  claim result == lies_aside(journal, wording)

  last = journal.entries.find_last_where(
    entry => entry.act is :ruling(to, _) | :response(to, :revisit) and to == wording
  ) else return false
  journal.entries[last].act is :ruling(_, :drop)
}

pub fn standing_decision(journal: Journal, proposal: ProposalNumber) -> EntryId? {
  decision_before(journal, proposal, journal.entries.size)
}

// Says whether some proposal is neither decided nor set aside.
pub fn has_proposal_left(journal: Journal) -> Bool {
  proposals.all(journal).any(
    ((proposal, wording)) => standing_decision(journal, proposal) is none
      and not is_set_aside(journal, wording)
  )
}

// The latest of the decisions that stand.
pub fn latest_decision(journal: Journal) -> EntryId? {
  for id, entry in reverse journal.entries {
    :ruling(on, :decide) = entry.act else continue
    if standing_decision(journal, journal.proposal_of(on)) == id { return id }
  }

  none
}

// The proposal whose decision the newest entry has ended.
pub fn newly_lapsed(journal: Journal) -> ProposalNumber? {
  proposal = try proposal_at_stake(journal, try journal.entries.last())
  if decision_before(journal, proposal, journal.entries.size - 1) is none { return none }
  if standing_decision(journal, proposal) is none { proposal } else { none }
}

// The decision that stood when the journal had only this many entries.
fn decision_before(journal: Journal, proposal: ProposalNumber, size: Size) -> EntryId? {
  last = try journal.entries[..size].find_last_where(
    entry => proposal_at_stake(journal, entry) == proposal
  )
  if journal.entries[last].act is :ruling(_, :decide) { last } else { none }
}

// The proposal on which this entry makes a decision, or would end one.
fn proposal_at_stake(journal: Journal, entry: Entry) -> ProposalNumber? {
  match entry.act {
    :wording(proposal, _) => proposal
    :response(to, :object(_) | :condition(_)) | :ruling(to, _) => if journal.entries[to].act
        is :wording(proposal, _) {
      proposal
    } else {
      none
    }
    :response(_, _) | :statement(_) => none
  }
}
