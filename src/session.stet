// Applies the writer's moves to the journal. The writer never names a voice: a move belongs to the
// voice whose turn it is, and a ruling or an arrival to none.
import ./agenda { attends_to, Turn }
import ./due { is_due, is_next, is_owed_last_word }
import ./journal { Act, Entry, EntryId, Journal, ProposalNumber, Response, Ruling, VoiceId }
import ./moves { Move }
import ./names
import ./objections { nobody_has_answered, still_divides }
import ./pairings { Pairing }
import ./proposals { has_accepted, is_latest_wording, still_objects }
import ./rulings { is_decided, lies_aside }
import ./words { Words }

pub table Problem  | message: Str {
  out_of_turn      | "That isn't one of this turn's choices."
  no_such_proposal | "There's no proposal with that number."
  same_wording     | "That's the proposal's wording already."
}

// Why the writer can't rule on a proposal that exists.
pub type Refusal =
  | set_aside(ProposalNumber)
  | already_decided(ProposalNumber)
  | waiting(VoiceId)
  | still_to_ask(voice: VoiceId, proposal: ProposalNumber)

pub type Session { pub readonly journal: Journal, quiet_voices: Size = 0 }

pub fn Session.new(take journal: Journal) -> Session { Session { journal } }

// Returns none once the decision has been heard.
pub fn Session.turn(self) -> Turn? {
  // While an objection is unanswered, the session goes on, and attends to the oldest such one.
  claim if objections.oldest_unanswered(@journal) is some(waiting) {
    result is some(turn)
      and attends_to(@journal, turn, waiting)
      and if turn is :reconsider(_) {
        every pairing: Pairing { not (pairing.line == waiting and is_due(@journal, pairing)) }
      }
  }

  // Otherwise the first voice that owes an opening gives it.
  claim every owing in 0..@journal.voices.size {
    if not due.has_opened(@journal, owing) and objections.oldest_unanswered(@journal) is none {
      result is some(:opening(voice)) and voice <= owing and not due.has_opened(@journal, voice)
    }
  }

  // No pairing is skipped, whether for another, for the floor or for the end.
  claim if result is some(:reply(chosen)) { is_next(@journal, chosen) }
  claim if result is none | some(:floor(_)) {
    every pairing: Pairing { not is_due(@journal, pairing) }
  }

  // Nor is the last word that an objector is owed after a decision.
  claim if result is none | some(:floor(_)) {
    every id in 0..@journal.entries.size { not is_owed_last_word(@journal, id) }
  }

  agenda.next_turn(@journal, @quiet_voices)
}

// Returns the entry that was recorded. Passing on the open floor records none.
pub fn Session.play(edit self, move: Move) -> EntryId? {
  // A move is refused only if it doesn't suit the turn.
  claim (old self).turn() is some(turn) and succeeds == suits(old @journal, turn, move)

  // A refused move changes nothing, and no move changes the decision or the voices.
  claim if fails { identical(self, old self) }
  claim @journal.question == old @journal.question and @journal.voices == old @journal.voices

  // Every move adds one entry, apart from a pass on the open floor.
  claim if succeeds and result is none {
    identical(@journal, old @journal)
      and move is :respond(:pass)
      and (old self).turn() is some(:floor(_))
  }

  claim if succeeds and result is some(id) {
    id == old @journal.entries.size
      and @journal.entries == old @journal.entries + [@journal.entries[id]]
      and (old self).turn() is some(turn)
      and is_faithful(old @journal, turn, move, @journal.entries[id])
  }

  // While an objection is unanswered, no voice can reply to or pass on anything but such an
  // objection.
  claim if succeeds
      and result is some(id)
      and @journal.entries[id].act is :response(to, response)
      and response is not :revisit {
    every waiting in 0..id {
      if nobody_has_answered(old @journal, waiting) { nobody_has_answered(old @journal, to) }
    }
  }

  turn = @turn() else panic("no move is read after the session's end")
  if turn is :floor(_) and move is :respond(:pass) {
    @quiet_voices += 1
    return none
  }

  id = @journal.entries.size
  entry = Entry { voice: turn.voice(@journal), act: act_for(@journal, turn, move) }
  @journal.record(entry) catch _ { panic("the agenda only asks for entries that fit") }
  @quiet_voices = 0
  id
}

// Records the writer's own line, whoever's turn it is.
pub fn Session.rule(edit self, ruling: Ruling, proposal: ProposalNumber) {
  claim succeeds == may_rule(old @journal, ruling, proposal)
  claim if fails { identical(self, old self) }
  claim @journal.question == old @journal.question and @journal.voices == old @journal.voices

  // It adds one line, which is no voice's, and takes effect at once.
  spec size = old @journal.entries.size
  claim if succeeds {
    @journal.entries == old @journal.entries + [@journal.entries[size]]
      and @journal.entries[size] is Entry { voice: none, act: :ruling(wording, made) }
      and made == ruling
      and is_latest_wording(@journal, proposal, wording)
      and is_decided(@journal, proposal) == (ruling is :decide)
      and lies_aside(@journal, wording) == (ruling is :drop)
  }

  // It never gets past a voice that's waiting for an answer.
  claim if objections.oldest_unanswered(old @journal) is not none { fails }

  claim keeps_every_yes_and_objection(old @journal, @journal)

  wording = wording_of(@journal, proposal)
  if refusal(@journal, ruling, proposal, wording) is some(reason) { fail reason }

  entry = Entry { voice: none, act: :ruling(wording, ruling) }
  @journal.record(entry) catch _ { panic("a ruling that isn't refused fits") }
  @quiet_voices = 0
}

// Brings in another voice, whoever's turn it is.
pub fn Session.join(edit self, name: Words) {
  claim fails == any voice in old @journal.voices { names.key(voice) == names.key(name) }
  claim if fails { identical(self, old self) }

  // It adds one voice, named last, and one line, which is no voice's.
  claim if succeeds {
    @journal.question == old @journal.question
      and @journal.voices == old @journal.voices + [name]
      and @journal.entries == old @journal.entries + [Entry { voice: none, act: :arrival(name) }]
  }

  claim keeps_every_yes_and_objection(old @journal, @journal)

  // It doesn't bring back a question that was answered.
  claim every pairing: Pairing {
    if pairing.listener < old @journal.voices.size {
      is_due(@journal, pairing) == is_due(old @journal, pairing)
    }
  }

  // The newcomer isn't taken to have agreed to anything.
  claim if succeeds {
    every line in 0..old @journal.entries.size {
      not has_accepted(@journal, old @journal.voices.size, line)
    }
  }

  if names.is_taken(@journal.voices, name) { fail journal.Problem.name_is_taken }

  entry = Entry { voice: none, act: :arrival(name) }
  @journal.record(entry) catch _ { panic("an arrival under a free name fits") }
  @quiet_voices = 0
}

// No voice gains or loses a yes or an objection, on any line that was there before.
spec fn keeps_every_yes_and_objection(before: Journal, after: Journal) -> Bool {
  size = before.entries.size
  keeps_positions = every voice in 0..after.voices.size {
    every line in 0..size {
      has_accepted(after, voice, line) == has_accepted(before, voice, line)
        and every id in 0..size {
          still_objects(after, voice, line, id) == still_objects(before, voice, line, id)
        }
    }
  }

  keeps_positions and every id in 0..size { still_divides(after, id) == still_divides(before, id) }
}

// None of the refusals in NOTES.md applies.
spec fn may_rule(journal: Journal, ruling: Ruling, proposal: Int) -> Bool {
  any wording in 0..journal.entries.size {
    is_latest_wording(journal, proposal, wording)
      and not lies_aside(journal, wording)
      and every id in 0..journal.entries.size { not nobody_has_answered(journal, id) }
      and if ruling is :decide {
        not is_decided(journal, proposal)
          and every voice in 0..journal.voices.size { due.has_settled(journal, voice, wording) }
      }
  }
}

fn refusal(
  journal: Journal,
  ruling: Ruling,
  proposal: ProposalNumber,
  wording: EntryId,
) -> Refusal? {
  proved require is_latest_wording(journal, proposal, wording)
  claim (result is none) == may_rule(journal, ruling, proposal)

  if rulings.set_aside(journal).has(wording) { return :set_aside(proposal) }
  if ruling is :decide and rulings.decision_in_force(journal, proposal) is not none {
    return :already_decided(proposal)
  }

  if objections.oldest_unanswered(journal) is some(objection) {
    return :waiting(journal.voice_of(objection))
  }

  if ruling is :drop { return none }
  for listener in 0..journal.voices.size {
    if agenda.is_due_to_weigh(journal, Pairing { listener, line: wording }) {
      return :still_to_ask(listener, proposal)
    }
  }

  none
}

// The entry is in the name of the voice that was asked, and has the move's words and no others. If
// it's a reply, it's the one that the voice gave, to the line that it was asked about.
spec fn is_faithful(journal: Journal, turn: Turn, move: Move, entry: Entry) -> Bool {
  entry.voice is some(voice) and is_asked(journal, turn, voice) and match entry.act {
    :statement(words) => move is :say(typed) and words == typed
    :wording(proposal, words) => match move {
      :propose(typed) => words == typed and every earlier in journal.entries {
        if earlier.act is :wording(number, _) { number < proposal }
      }
      :reword(edited, typed) => words == typed and proposal == edited
      else => false
    }
    :response(to, :revisit) =>
      move is :revisit(proposal) and is_latest_wording(journal, proposal, to)
    :response(to, response) => move is :respond(given) and response == given and match turn {
      :reply(pairing) => to == pairing.line
      :reconsider(objection) => to == objection
      :opening(_) | :floor(_) => false
    }
    :ruling(_, _) | :arrival(_) => false
  }
}

spec fn is_asked(journal: Journal, turn: Turn, voice: Int) -> Bool {
  match turn {
    :opening(asked) | :floor(asked) => voice == asked
    :reply(pairing) => voice == pairing.listener
    :reconsider(id) => journal.entries.get(id) is some(objection) and voice == objection.voice
  }
}

// The moves that README.md offers on each turn. That an opening is always a `say` is left to
// terminal.stet.
spec fn suits(journal: Journal, turn: Turn, move: Move) -> Bool {
  match move {
    :say(_) | :propose(_) => true
    :respond(:agree(_) | :object(_) | :condition(_)) => turn is :reply(_)
    :respond(:pass) => turn is :reply(_) | :floor(_)
    :respond(:stand | :withdraw) => turn is :reconsider(_)
    :respond(:revisit) => false
    :revisit(proposal) => any id in 0..journal.entries.size {
      is_latest_wording(journal, proposal, id)
    }
    :reword(proposal, typed) => any id, entry in journal.entries {
      is_latest_wording(journal, proposal, id)
        and entry.act is :wording(_, words)
        and words != typed
    }
  }
}

// Only a response uses up the turn. After any other move, the question is still owed.
fn act_for(journal: Journal, turn: Turn, move: Move) -> Act {
  match move {
    :respond(response) =>
      :response(line_in_question(turn, response) else fail Problem.out_of_turn, response)
    :say(words) => :statement(words)
    :propose(words) => :wording(journal.proposal_count() + 1, words)
    :reword(proposal, words) => {
      if journal.entries[wording_of(journal, proposal)].words() == words {
        fail Problem.same_wording
      }

      :wording(proposal, words)
    }
    :revisit(proposal) => :response(wording_of(journal, proposal), :revisit)
  }
}

fn line_in_question(turn: Turn, response: Response) -> EntryId? {
  match turn {
    :reply(pairing) if response.is_reply() or response is :pass => pairing.line
    :reconsider(objection) if response is :stand | :withdraw => objection
    else => none
  }
}

fn wording_of(journal: Journal, proposal: Int) -> EntryId {
  proposals.current_wording(journal, proposal) else fail Problem.no_such_proposal
}
