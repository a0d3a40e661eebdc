// Which lines each voice still has to be asked about, and in what order, as NOTES.md puts it. This
// is only for the agenda's claims. It calls none of the agenda's code, so one slip can't change
// both.
import ./journal { Journal }
import ./objections { nobody_has_answered, still_answers, still_divides, was_withdrawn }
import ./pairings { Pairing, times_replied }
import ./proposals { is_latest_wording }
import ./rulings { lies_aside, is_in_force }

pub spec fn is_due(journal: Journal, pairing: Pairing) -> Bool {
  Pairing { listener, line } = pairing
  entry = journal.entries.get(line) else return false
  listener < journal.voices.size and match entry.act {
    :statement(_) => listener != entry.voice and not has_responded(journal, listener, line)
    :wording(proposal, _) => is_latest_wording(journal, proposal, line)
      and not lies_aside(journal, line)
      and not has_settled(journal, listener, line)
    :response(to, :object(_) | :condition(_)) => listener != entry.voice
      and if nobody_has_answered(journal, line) {
        not has_passed_this_round(journal, listener, line)
      } else {
        journal.entries.get(to) is some(target)
          and listener == target.voice
          and not has_heard(journal, listener, line)
          and not was_withdrawn(journal, line)
      }
    :response(_, _) | :ruling(_, _) | :arrival(_) => false
  }
}

// The kinds of line, in the order that they're asked about.
pub type Stage = unanswered | objection | wording | statement

pub spec fn stage(journal: Journal, line: Int) -> Stage {
  entry = journal.entries.get(line) else return :statement
  match entry.act {
    :response(_, _) => if nobody_has_answered(journal, line) { :unanswered } else { :objection }
    :wording(_, _) => :wording
    :statement(_) | :ruling(_, _) | :arrival(_) => :statement
  }
}

// Of two pairings in one stage, says whether the first may be asked before the second. Proposals go
// in order, each with its author last, and unanswered objections go from the oldest. Otherwise the
// more avoided pairing goes first.
spec fn may_precede(journal: Journal, first: Pairing, second: Pairing) -> Bool {
  is_as_avoided = times_replied(journal, first) <= times_replied(journal, second)
  one = journal.entries.get(first.line) else return false
  other = journal.entries.get(second.line) else return false
  if one.act is :wording(proposal, _) and other.act is :wording(rival, _) {
    if proposal != rival { return proposal < rival }
    second.listener == other.voice or (first.listener != one.voice and is_as_avoided)
  } else if nobody_has_answered(journal, first.line) and first.line != second.line {
    first.line < second.line
  } else {
    is_as_avoided
  }
}

pub spec fn is_next_in(journal: Journal, wanted: Stage, chosen: Pairing) -> Bool {
  is_due(journal, chosen) and stage(journal, chosen.line) == wanted and every other: Pairing {
    if is_due(journal, other) and stage(journal, other.line) == wanted {
      may_precede(journal, chosen, other)
    }
  }
}

// The pairing comes next in its own stage, and nothing is due in an earlier one.
pub spec fn is_next(journal: Journal, chosen: Pairing) -> Bool {
  is_next_in(journal, stage(journal, chosen.line), chosen) and every other: Pairing {
    if is_due(journal, other) {
      Int(stage(journal, chosen.line)) <= Int(stage(journal, other.line))
    }
  }
}

// The objection remains, and its voice hasn't stood by it since some decision that's in force.
pub spec fn is_owed_last_word(journal: Journal, objection: Int) -> Bool {
  still_divides(journal, objection) and any decision in 0..journal.entries.size {
    is_in_force(journal, decision) and every later, entry in journal.entries {
      not (later > decision and entry.act is :response(to, :stand) and to == objection)
    }
  }
}

pub spec fn has_opened(journal: Journal, voice: Int) -> Bool {
  any entry in journal.entries { entry.voice == voice and entry.act is :statement(_) }
}

pub spec fn has_responded(journal: Journal, voice: Int, line: Int) -> Bool {
  any id in 0..journal.entries.size { is_response(journal, id, voice, line) }
}

// The voice's last word on the wording was to agree or to pass.
pub spec fn has_settled(journal: Journal, voice: Int, wording: Int) -> Bool {
  any id, entry in journal.entries {
    is_response(journal, id, voice, wording)
      and entry.act is :response(_, :agree(_) | :pass)
      and every later in id + 1..journal.entries.size {
        not is_response(journal, later, voice, wording)
      }
  }
}

// The voice has passed on the objection, or given it an answer that hasn't been withdrawn.
pub spec fn has_heard(journal: Journal, voice: Int, objection: Int) -> Bool {
  any id, entry in journal.entries {
    is_response(journal, id, voice, objection)
      and (entry.act is :response(_, :pass) or still_answers(journal, id, objection))
  }
}

// A new round begins each time that the objector stands by its objection.
spec fn has_passed_this_round(journal: Journal, voice: Int, objection: Int) -> Bool {
  any id, entry in journal.entries {
    is_response(journal, id, voice, objection)
      and entry.act is :response(_, :pass)
      and every later in id..journal.entries.size {
        not (journal.entries[later].act is :response(to, :stand) and to == objection)
      }
  }
}

spec fn is_response(journal: Journal, id: Int, voice: Int, line: Int) -> Bool {
  journal.entries.get(id) is some(entry)
    and entry.voice == voice
    and entry.act is :response(to, _)
    and to == line
}
