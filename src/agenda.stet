// Chooses the journal's next question.
import ./due { is_due, is_next, is_next_in, is_owed_last_word, stage, Stage }
import ./journal { EntryId, Journal, VoiceId }
import ./objections { nobody_has_answered }
import ./pairings { Pairing }
import ./proposals
import ./rulings

pub type Turn =
  | opening(VoiceId)     // The voice gives its first line.
  | reply(Pairing)       // The listener agrees, objects or sets a condition.
  | reconsider(EntryId)  // The voice that raised this objection stands by it or withdraws it.
  | floor(VoiceId)       // Nothing is owed, so the voice may add what it likes.

pub fn Turn.voice(self, journal: Journal) -> VoiceId {
  match self {
    :opening(voice) | :floor(voice) => voice
    :reply(pairing) => pairing.listener
    :reconsider(objection) => journal.voice_of(objection)
  }
}

// The turn puts the objection to another voice, or gives the floor to the objector.
pub spec fn attends_to(journal: Journal, turn: Turn, objection: Int) -> Bool {
  match turn {
    :reply(pairing) =>
      pairing.line == objection and pairing.listener != journal.entries[pairing.line].voice
    :reconsider(id) => id == objection
    :opening(_) | :floor(_) => false
  }
}

// The turn is the stage's next pairing, or is none if the stage has nothing due.
spec fn serves(journal: Journal, wanted: Stage, turn: Turn?) -> Bool {
  match turn {
    some(:reply(chosen)) => is_next_in(journal, wanted, chosen)
    some(_) => false
    none => every pairing: Pairing {
      not (is_due(journal, pairing) and stage(journal, pairing.line) == wanted)
    }
  }
}

// `quiet_voices` is how many voices in a row have been offered the floor and added nothing. Returns
// none once they all have, since the decision has then been heard.
pub fn next_turn(journal: Journal, quiet_voices: Size = 0) -> Turn? {
  // While an objection is unanswered, the next turn is about it, or about one that's older still.
  claim every waiting in 0..journal.entries.size {
    if nobody_has_answered(journal, waiting) {
      result is some(turn) and any id in 0..waiting + 1 {
        nobody_has_answered(journal, id) and attends_to(journal, turn, id)
      }
    }
  }

  // A line is replayed to the most avoided of the pairings that are due first.
  claim if result is some(:reply(chosen)) { is_next(journal, chosen) }

  // An unanswered objection goes back to its own voice only once all the others have passed on it.
  claim if result is some(:reconsider(id)) and nobody_has_answered(journal, id) {
    every pairing: Pairing { not (pairing.line == id and is_due(journal, pairing)) }
  }

  // Unless an objection is waiting, the first voice that owes an opening gives it.
  claim every owing in 0..journal.voices.size {
    if not due.has_opened(journal, owing) and objections.oldest_unanswered(journal) is none {
      result is some(:opening(voice)) and voice <= owing and not due.has_opened(journal, voice)
    }
  }

  // The floor doesn't open, and the session doesn't end, while any voice has a line to hear.
  claim if result is none | some(:floor(_)) {
    every pairing: Pairing { not is_due(journal, pairing) }
  }

  // Nor while an objector is owed the last word on a decision.
  claim if result is none | some(:floor(_)) {
    every id in 0..journal.entries.size { not is_owed_last_word(journal, id) }
  }

  if objections.oldest_unanswered(journal) is some(objection) {
    return seek_answer(journal, objection)
  }

  missing_opening(journal)
    else objection_for_its_target(journal)
    else dispute_to_reconsider(journal)
    else wording_to_weigh(journal)
    else unheard_statement(journal)
    else open_floor(journal, quiet_voices)
}

// When every other voice has passed, the objector chooses between withdrawing the objection and
// standing by it, which sends it around again.
fn seek_answer(journal: Journal, objection: EntryId) -> Turn {
  require objection < journal.entries.size
  claim attends_to(journal, result, objection)
  claim if nobody_has_answered(journal, objection) and result is :reply(chosen) {
    is_due(journal, chosen) and every other: Pairing {
      if other.line == objection and is_due(journal, other) {
        pairings.times_replied(journal, chosen) <= pairings.times_replied(journal, other)
      }
    }
  }

  claim if nobody_has_answered(journal, objection) and result is :reconsider(_) {
    every pairing: Pairing { not (pairing.line == objection and is_due(journal, pairing)) }
  }

  round_start = last_stand(journal, objection) else objection
  var candidates = pairings.for_line(journal, objection)
    .filter(pairing => not (last_pass(journal, pairing) is some(id) and id > round_start))

  // The voice that it was aimed at wins a tie.
  target = target_of(journal, objection)
  candidates.sort_by(pairing => pairing.listener != target)
  reply_turn(journal, candidates) else :reconsider(objection)
}

fn missing_opening(journal: Journal) -> Turn? {
  claim result is none | some(:opening(_))

  for voice in 0..journal.voices.size {
    if not journal.entries.any(entry => entry.voice == voice and entry.act is :statement(_)) {
      return :opening(voice)
    }
  }

  none
}

// A third voice may have answered an objection, but the voice that it was aimed at still hears it.
fn objection_for_its_target(journal: Journal) -> Turn? {
  proved require every id in 0..journal.entries.size { not nobody_has_answered(journal, id) }
  claim serves(journal, :objection, result)

  var candidates = List<Pairing>()
  for line, entry in journal.entries {
    invariant every other: Pairing {
      candidates.has(other)
        == (other.line < line
          and is_due(journal, other)
          and stage(journal, other.line) is :objection)
    }

    if not entry.is_objection() { continue }
    pairing = Pairing { listener: target_of(journal, line), line }
    if pairing.listener != entry.voice
        and not has_heard(journal, pairing)
        and not objections.is_withdrawn(journal, line) {
      candidates.push(pairing)
    }
  }

  reply_turn(journal, candidates)
}

// An objector gets the last word on an answer, and on the writer's decision. The newest goes first,
// so that an argument unwinds from its end back to where it began.
fn dispute_to_reconsider(journal: Journal) -> Turn? {
  claim result is none | some(:reconsider(_))
  claim every owed in 0..journal.entries.size {
    if is_owed_last_word(journal, owed) { result is some(:reconsider(id)) and id >= owed }
  }

  decision = rulings.latest_decision(journal)
  for id in reverse 0..journal.entries.size {
    if not objections.is_dispute(journal, id) { continue }
    if objections.has_new_answer(journal, id)
        or (decision is some(made) and not objections.was_stood_by_since(journal, id, made)) {
      return :reconsider(id)
    }
  }

  none
}

// The author of a wording is asked last, so that it has heard the others before it commits.
fn wording_to_weigh(journal: Journal) -> Turn? {
  claim serves(journal, :wording, result)

  aside = rulings.set_aside(journal)
  for done, (_, wording) in proposals.all(journal) {
    invariant every other: Pairing {
      if is_due(journal, other) and journal.entries[other.line].act is :wording(proposal, _) {
        proposal > done
      }
    }

    if aside.has(wording) { continue }
    others =
      pairings.for_line(journal, wording).filter(pairing => is_due_to_weigh(journal, pairing))
    if reply_turn(journal, others) is some(turn) { return turn }

    author = Pairing { listener: journal.voice_of(wording), line: wording }
    if is_due_to_weigh(journal, author) { return :reply(author) }
  }

  none
}

// By the time that this is asked, every objection has been answered or withdrawn. So a voice that
// objected is asked whether it can live with the wording now.
pub fn is_due_to_weigh(journal: Journal, pairing: Pairing) -> Bool {
  claim result == not due.has_settled(journal, pairing.listener, pairing.line)

  id = last_response(journal, pairing) else return true
  journal.entries[id].act is not :response(_, :agree(_) | :pass)
}

fn unheard_statement(journal: Journal) -> Turn? {
  claim serves(journal, :statement, result)

  var candidates = List<Pairing>()
  for line, entry in journal.entries {
    invariant every other: Pairing {
      candidates.has(other)
        == (other.line < line
          and is_due(journal, other)
          and stage(journal, other.line) is :statement)
    }

    if entry.act is :statement(_) {
      candidates += pairings.for_line(journal, line)
        .filter(pairing => last_response(journal, pairing) is none)
    }
  }

  reply_turn(journal, candidates)
}

// The floor goes around from the voice after the last one to write.
fn open_floor(journal: Journal, quiet_voices: Size) -> Turn? {
  if quiet_voices >= journal.voices.size { return none }
  last = journal.entries.find_last_where(entry => entry.voice is not none)
    else panic("the openings come before the floor")
  :floor((journal.voice_of(last) + 1 + quiet_voices) % journal.voices.size)
}

fn reply_turn(journal: Journal, candidates: [Pairing]) -> Turn? {
  :reply(try pairings.most_avoided(journal, candidates))
}

fn last_response(journal: Journal, pairing: Pairing) -> EntryId? {
  claim (result is not none) == due.has_responded(journal, pairing.listener, pairing.line)

  journal.last_response(pairing.listener, pairing.line, _ => true)
}

fn has_heard(journal: Journal, pairing: Pairing) -> Bool {
  claim result == due.has_heard(journal, pairing.listener, pairing.line)

  objections.last_answer_from(journal, pairing.listener, pairing.line) is not none
    or last_pass(journal, pairing) is not none
}

fn last_pass(journal: Journal, pairing: Pairing) -> EntryId? {
  journal.last_response(pairing.listener, pairing.line, response => response is :pass)
}

fn last_stand(journal: Journal, objection: EntryId) -> EntryId? {
  journal.last_response(journal.voice_of(objection), objection, response => response is :stand)
}

// The voice whose line was objected to.
fn target_of(journal: Journal, objection: EntryId) -> VoiceId {
  journal.voice_of(objections.line_objected_to(journal, objection))
}
