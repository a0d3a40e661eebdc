// What has become of each objection or condition.
import ./journal { EntryId, Journal, VoiceId }

// The rule in the spec's terms: the objection needs an answer that hasn't been withdrawn, unless
// it's withdrawn itself.
pub spec fn nobody_has_answered(journal: Journal, id: Int) -> Bool {
  0 <= id < journal.entries.size
    and journal.entries[id].act is :response(_, :object(_) | :condition(_))
    and not was_withdrawn(journal, id)
    and every answer in 0..journal.entries.size { not still_answers(journal, answer, id) }
}

// The entry replies to the objection, and hasn't been withdrawn. A pass isn't a reply, and nor is
// an edit of the proposal.
pub spec fn still_answers(journal: Journal, id: Int, objection: Int) -> Bool {
  journal.entries.get(id) is some(entry)
    and entry.act is :response(to, :agree(_) | :object(_) | :condition(_))
    and to == objection
    and not was_withdrawn(journal, id)
}

pub spec fn was_withdrawn(journal: Journal, id: Int) -> Bool {
  any entry in journal.entries { entry.act is :response(to, :withdraw) and to == id }
}

// The entry objects to a line that isn't a wording. Neither has been withdrawn, and the line's
// voice hasn't accepted the objection.
pub spec fn still_divides(journal: Journal, id: Int) -> Bool {
  journal.entries.get(id) is some(entry)
    and entry.act is :response(to, :object(_) | :condition(_))
    and journal.entries.get(to) is some(line)
    and line.act is not :wording(_, _)
    and not was_withdrawn(journal, id)
    and not was_withdrawn(journal, to)
    and line.voice is some(target)
    and not has_given_way(journal, target, id)
}

// Of the voice's answers to the objection that haven't been withdrawn, the latest agrees with it.
spec fn has_given_way(journal: Journal, voice: Int, objection: Int) -> Bool {
  any id, entry in journal.entries {
    entry.voice == voice
      and entry.act is :response(_, :agree(_))
      and still_answers(journal, id, objection)
      and every later, next in journal.entries {
        not (later > id and next.voice == voice and still_answers(journal, later, objection))
      }
  }
}

pub fn is_unanswered(journal: Journal, id: EntryId) -> Bool {
  require id < journal.entries.size
  claim result == nobody_has_answered(journal, id)

  journal.entries[id].is_objection()
    and answers(journal, id).is_empty()
    and not is_withdrawn(journal, id)
}

pub fn oldest_unanswered(journal: Journal) -> EntryId? {
  claim if result is some(id) { nobody_has_answered(journal, id) }
  claim every id in 0..(result else journal.entries.size) { not nobody_has_answered(journal, id) }

  for id in 0..journal.entries.size {
    if is_unanswered(journal, id) { return id }
  }

  none
}

// Oldest first. An answer that was withdrawn counts as never given.
pub fn answers(journal: Journal, objection: EntryId) -> List<EntryId> {
  claim every id: EntryId { result.has(id) == still_answers(journal, id, objection) }

  var found = List<EntryId>()
  for id in objection + 1..journal.entries.size {
    invariant every answer: EntryId {
      found.has(answer) == answers_until(journal, answer, objection, id)
    }

    :response(to, response) = journal.entries[id].act else continue
    if to == objection and response.is_reply() { found.push(id) }
    if response is :withdraw { found.retain(answer => answer != to) }
  }

  found
}

spec fn answers_until(journal: Journal, id: Int, objection: Int, end: Int) -> Bool {
  id < end
    and journal.entries.get(id) is some(entry)
    and entry.act is :response(to, :agree(_) | :object(_) | :condition(_))
    and to == objection
    and every later, next in journal.entries {
      not (later < end and next.act is :response(taken_back, :withdraw) and taken_back == id)
    }
}

pub fn line_objected_to(journal: Journal, objection: EntryId) -> EntryId {
  :response(to, _) = journal.entries[objection].act else panic("an objection is a response")
  to
}

pub fn last_answer_from(journal: Journal, voice: VoiceId, objection: EntryId) -> EntryId? {
  answers(journal, objection).filter(id => journal.entries[id].voice == voice).max()
}

// Says whether the objector has stood by its objection after that entry.
pub fn was_stood_by_since(journal: Journal, objection: EntryId, since: EntryId) -> Bool {
  journal.entries[since + 1..].any(entry => entry.act is :response(to, :stand) and to == objection)
}

pub fn has_new_answer(journal: Journal, id: EntryId) -> Bool {
  answers(journal, id).last() is some(answer) and not was_stood_by_since(journal, id, answer)
}

pub fn is_withdrawn(journal: Journal, id: EntryId) -> Bool {
  claim result == was_withdrawn(journal, id)

  journal.entries[id + 1..].any(entry => entry.act is :response(to, :withdraw) and to == id)
}

// Says whether an objection still divides two voices. It does until either side withdraws its line,
// or the voice that it was aimed at agrees with it. An objection to a wording isn't counted here,
// since it remains until it's withdrawn or its own voice says yes (`proposals.still_objects`).
pub fn is_dispute(journal: Journal, id: EntryId) -> Bool {
  claim result == still_divides(journal, id)

  :response(to, :object(_) | :condition(_)) = journal.entries[id].act else return false
  line = journal.entries[to]
  if line.act is :wording(_, _) or is_withdrawn(journal, id) or is_withdrawn(journal, to) {
    return false
  }

  answer = last_answer_from(journal, journal.voice_of(to), id) else return true
  journal.entries[answer].is_objection()
}
