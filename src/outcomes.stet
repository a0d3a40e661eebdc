// Sorts a conversation into what's agreed and what still divides the voices, for the script.
import ./journal { EntryId, Journal }
import ./objections { nobody_has_answered, still_divides }
import ./proposals { everyone_has_accepted, is_latest_wording, still_objects }
import ./rulings { is_decided, lies_aside }

// Each proposal is in just one of agreed, open and set_aside. It's in decided too while a decision
// on it is in force.
pub type Part = decided | agreed | open | set_aside

// The current wordings of the part's proposals.
pub fn wordings(journal: Journal, wanted: Part) -> List<EntryId> {
  claim every id: EntryId { result.has(id) == is_proposal(journal, id, wanted) }

  aside = rulings.set_aside(journal)
  var found = List<EntryId>()
  for done, (proposal, wording) in proposals.all(journal) {
    invariant every id: EntryId {
      found.has(id)
        == (is_proposal(journal, id, wanted)
          and journal.entries[id].act is :wording(number, _)
          and number <= done)
    }

    belongs = match wanted {
      :decided => rulings.decision_in_force(journal, proposal) is not none
      :agreed => not aside.has(wording) and proposals.is_agreed(journal, proposal)
      :open => not aside.has(wording) and not proposals.is_agreed(journal, proposal)
      :set_aside => aside.has(wording)
    }

    if belongs { found.push(wording) }
  }

  found
}

// The objections that remain, apart from those that are shown with their proposal.
pub fn other_objections(journal: Journal) -> List<EntryId> {
  claim every id: EntryId { result.has(id) == remains_by_itself(journal, id) }

  var found = List<EntryId>()
  for id, entry in journal.entries {
    invariant every earlier: EntryId {
      found.has(earlier) == (earlier < id and remains_by_itself(journal, earlier))
    }

    :response(to, _) = entry.act else continue
    is_open = objections.is_unanswered(journal, id) or objections.is_dispute(journal, id)
    if is_open and not is_shown_with_proposal(journal, id, to) { found.push(id) }
  }

  found
}

fn is_shown_with_proposal(journal: Journal, objection: EntryId, line: EntryId) -> Bool {
  require objection < journal.entries.size
  claim if journal.entries[objection].act is :response(to, _) and to == line {
    result == remains_against_proposal(journal, objection)
  }

  journal.entries[line].act is :wording(proposal, _)
    and proposals.current_wording(journal, proposal) == line
    and proposals.position(journal, journal.voice_of(objection), line) is :objects(remaining)
    and remaining.has(objection)
}

// An objection can't be hidden by listing its proposal as agreed. The other parts quote it.
pub proof fn an_objection_keeps_its_proposal_open(journal: Journal, id: EntryId) {
  require remains_against_proposal(journal, id)
  claim journal.entries[id].act is :response(to, _)
    and is_proposal(journal, to, if lies_aside(journal, to) { :set_aside } else { :open })

  entry = journal.entries[id]
  :response(wording, _) = entry.act else return
  voice = entry.voice else return
  prove not proposals.has_accepted(journal, voice, wording)
}

spec fn remains_by_itself(journal: Journal, id: Int) -> Bool {
  (nobody_has_answered(journal, id) or still_divides(journal, id))
    and not remains_against_proposal(journal, id)
}

// The entry is the current wording of one of the part's proposals.
spec fn is_proposal(journal: Journal, id: Int, wanted: Part) -> Bool {
  journal.entries.get(id) is some(entry)
    and entry.act is :wording(proposal, _)
    and is_latest_wording(journal, proposal, id)
    and match wanted {
      :decided => is_decided(journal, proposal)
      :agreed => not lies_aside(journal, id) and everyone_has_accepted(journal, proposal)
      :open => not lies_aside(journal, id) and not everyone_has_accepted(journal, proposal)
      :set_aside => lies_aside(journal, id)
    }
}

spec fn remains_against_proposal(journal: Journal, id: Int) -> Bool {
  journal.entries.get(id) is some(entry)
    and entry.act is :response(to, _)
    and journal.entries.get(to) is some(line)
    and line.act is :wording(proposal, _)
    and is_latest_wording(journal, proposal, to)
    and entry.voice is some(voice)
    and still_objects(journal, voice, to, id)
}
