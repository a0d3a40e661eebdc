// What has become of each objection or condition.
import ./journal { EntryId, Journal }

// The rule in the spec's terms: the objection needs an answer that still stands, unless it's
// withdrawn itself.
pub spec fn nobody_has_answered(journal: Journal, id: Int) -> Bool {
  0 <= id < journal.entries.size
    and journal.entries[id].act is :response(_, :object(_) | :condition(_))
    and not was_withdrawn(journal, id)
    and every answer in 0..journal.entries.size { not still_answers(journal, answer, id) }
}

// The entry replies to the objection, and hasn't been withdrawn. A pass isn't a reply, and nor is
// an edit of the proposal.
pub spec fn still_answers(journal: Journal, id: Int, objection: Int) -> Bool {
  journal.entries.get(id) is some(entry)
    and entry.act is :response(to, :agree(_) | :object(_) | :condition(_))
    and to == objection
    and not was_withdrawn(journal, id)
}

pub spec fn was_withdrawn(journal: Journal, id: Int) -> Bool {
  any entry in journal.entries { entry.act is :response(to, :withdraw) and to == id }
}

// The entry objects to a line that isn't a wording. Neither has been withdrawn, and the line's
// voice hasn't accepted the objection.
pub spec fn still_divides(journal: Journal, id: Int) -> Bool {
  journal.entries.get(id) is some(entry)
    and entry.act is :response(to, :object(_) | :condition(_))
    and journal.entries.get(to) is some(line)
    and line.act is not :wording(_, _)
    and not was_withdrawn(journal, id)
    and not was_withdrawn(journal, to)
    and line.voice is some(target)
    and not has_given_way(journal, target, id)
}

// Of the voice's answers to the objection that still stand, the latest agrees with it.
spec fn has_given_way(journal: Journal, voice: Int, objection: Int) -> Bool {
  any id, entry in journal.entries {
    entry.voice == voice
      and entry.act is :response(_, :agree(_))
      and still_answers(journal, id, objection)
      and every later, next in journal.entries {
        not (later > id and next.voice == voice and still_answers(journal, later, objection))
      }
  }
}

pub fn is_unanswered(journal: Journal, id: EntryId) -> Bool {
  require id < journal.entries.size
  claim result == nobody_has_answered(journal, id)

  journal.entries[id].is_objection()
    and last_answer(journal, id) is none
    and not is_withdrawn(journal, id)
}

pub fn oldest_unanswered(journal: Journal) -> EntryId? {
  claim if result is some(id) { nobody_has_answered(journal, id) }
  claim every id in 0..(result else journal.entries.size) { not nobody_has_answered(journal, id) }

  for id in 0..journal.entries.size {
    if is_unanswered(journal, id) { return id }
  }

  none
}

pub fn last_answer(journal: Journal, id: EntryId) -> EntryId? {
  journal.entries.find_last_where(
    entry => entry.act is :response(to, response) and to == id and response.is_reply()
  )
}

// Says whether the objector has stood by its objection after that entry.
pub fn has_stood_since(journal: Journal, objection: EntryId, since: EntryId) -> Bool {
  journal.entries[since + 1..].any(entry => entry.act is :response(to, :stand) and to == objection)
}

pub fn has_new_answer(journal: Journal, id: EntryId) -> Bool {
  last_answer(journal, id) is some(answer) and not has_stood_since(journal, id, answer)
}

pub fn is_withdrawn(journal: Journal, id: EntryId) -> Bool {
  claim result == was_withdrawn(journal, id)

  journal.entries.any(entry => entry.act is :response(to, :withdraw) and to == id)
}

// Says whether an objection still divides two voices. It does until either side withdraws its line,
// or the voice that it was aimed at agrees with it. An objection to a wording isn't counted here,
// since only its own voice's next reply to that proposal settles it.
pub fn is_dispute(journal: Journal, id: EntryId) -> Bool {
  claim result == still_divides(journal, id)

  :response(to, :object(_) | :condition(_)) = journal.entries[id].act else return false
  line = journal.entries[to]
  if line.act is :wording(_, _) or is_withdrawn(journal, id) or is_withdrawn(journal, to) {
    return false
  }

  not journal.agrees_with(journal.voice_of(to), id)
}
