// What the journal says to the writer during a session.
import ./agenda { Turn }
import ./journal { EntryId, Journal, VoiceId }
import ./objections
import ./pairings { Pairing }
import ./proposals
import ./rulings
import ./script { indented, speech }
import ./session { Refusal }

pub const help: Str = """
  Write as the voice that's being asked. An opening takes no move: the whole line is its words.
  After the openings, begin the line with the voice's move.
  When a line is replayed to a voice:
    agree [WORDS]      it can live with the line that was replayed
    object WORDS       it can't
    condition WORDS    it could, if something changed
    pass               it gives no reply, which never counts as agreeing
  When a voice is asked about its own objection:
    stand              it still objects
    withdraw           it takes the objection back
  On any turn after the openings (a question that's owed comes back, but may not be next):
    propose WORDS      put forward a proposal, which every voice will be asked about
    reword N WORDS     edit proposal N, so that every voice has to accept it again
    revisit N          have this voice asked about proposal N again
    say WORDS          add a line, which the other voices will hear later
  As yourself:
    /decide N          decide on proposal N, agreed or not, once every voice has been asked
    /drop N            set proposal N aside, until a voice rewords or revisits it
    /join NAME         bring in another voice; any decision lapses, since it wasn't asked
    /status            show what's agreed and what isn't
    /script            show the conversation so far
    /end               end the session, and print the script
    /help              show this

  """

const reply_choices: Str = "agree [WORDS], object WORDS, condition WORDS or pass"
const choices_with_position: Text = "{reply_choices} to stay as you are"

pub fn for_turn(journal: Journal, turn: Turn) -> Text {
  name = journal.voices[turn.voice(journal)]
  match turn {
    :opening(_) => "{name}, where do you stand? Write a line in your own words.\n"
    :reply(pairing) => match journal.entries[pairing.line].act {
      :statement(_) => hear_statement(journal, pairing)
      :wording(proposal, _) =>
        recall_objection(journal, pairing) + weigh_wording(journal, pairing, proposal)
      :response(to, _) => hear_objection(journal, pairing, to)
      :ruling(_, _) | :arrival(_) => panic("nobody is asked about the writer's line")
    }
    :reconsider(objection) => reconsider_objection(journal, objection)
    :floor(_) => {
      hint = if rulings.has_proposal_left(journal) {
        "(or as yourself: /decide N or /drop N)\n"
      } else {
        ""
      }

      "{name}, the floor is yours. Is there a way forward, or anything left unsaid?\n(propose WORDS, say WORDS or pass)\n{hint}"
    }
  }
}

fn hear_statement(journal: Journal, pairing: Pairing) -> Text {
  name = journal.voices[pairing.listener]
  speaker = journal.voices[journal.voice_of(pairing.line)]
  reason = if pairings.reply_count(journal, pairing) == 0 {
    "you haven't replied to {speaker} yet. What"
  } else {
    "what"
  }

  "{speech(journal, pairing.line)}{name}, {reason} do you say to that?\n({reply_choices})\n"
}

fn hear_objection(journal: Journal, pairing: Pairing, objected_to: EntryId) -> Text {
  name = journal.voices[pairing.listener]
  objector = journal.voices[journal.voice_of(pairing.line)]
  reason = if objections.is_unanswered(journal, pairing.line) {
    "{objector} is waiting for an answer"
  } else {
    "this was meant for you"
  }

  var replay = speech(journal, objected_to) + indented(with_answers(journal, pairing.line))
  var choices: Text = reply_choices
  if journal.entries[objected_to].act is :wording(proposal, _) {
    choices += "; you can first reword {proposal} WORDS"
    if proposals.current_wording(journal, proposal) is some(current) and current != objected_to {
      replay += speech(journal, current)
    }
  }

  "{replay}{name}, {reason}. What do you say to {objector}?\n({choices})\n"
}

fn weigh_wording(journal: Journal, pairing: Pairing, proposal: Int) -> Text {
  Pairing { listener, line: wording } = pairing
  position = proposals.position(journal, listener, wording)
  (replay, question, choices): (Text, Text, Str) = match position {
    :objects(remaining) => (
      speech(journal, wording) + indented(with_answers(journal, remaining[remaining.size - 1])),
      "you've been answered. Can you live with proposal {proposal} now?",
      choices_with_position,
    )
    :accepts(_) => (
      replay_wording(journal, pairing),
      "can you still live with proposal {proposal}?",
      choices_with_position,
    )
    :undecided if is_author(journal, pairing) => (
      replay_wording(journal, pairing),
      "these are your words. Can you live with them yourself?",
      reply_choices,
    )
    :undecided =>
      (replay_wording(journal, pairing), "can you live with proposal {proposal}?", reply_choices)
  }

  "{replay}{journal.voices[listener]}, {question}\n({choices})\n"
}

// A voice that objected to an earlier wording hears how that was answered before it's asked again.
fn recall_objection(journal: Journal, pairing: Pairing) -> Text {
  objection =
    proposals.objection_before_edit(journal, pairing.listener, pairing.line) else return ""
  with_answers(journal, objection)
}

// The author is also shown each voice's position.
fn replay_wording(journal: Journal, pairing: Pairing) -> Text {
  if is_author(journal, pairing) {
    script.proposal_with_positions(journal, pairing.line)
  } else {
    speech(journal, pairing.line)
  }
}

fn is_author(journal: Journal, pairing: Pairing) -> Bool {
  journal.voice_of(pairing.line) == pairing.listener
}

fn reconsider_objection(journal: Journal, objection: EntryId) -> Text {
  var replay = with_answers(journal, objection)
  question: Text = if objections.is_unanswered(journal, objection) {
    "nobody has answered you, and we won't move on without you. Do you stand by it?"
  } else if objections.has_new_answer(journal, objection) {
    "you've been answered. Does your objection still stand?"
  } else {
    decision = rulings.latest_decision(journal) else panic("nothing else brings an objection back")
    :ruling(wording, _) = journal.entries[decision].act else panic("a decision is a ruling")
    replay = speech(journal, wording) + replay
    "proposal {journal.proposal_of(wording)} has been decided on. Does your objection still stand?"
  }

  "{replay}{journal.voices[journal.voice_of(objection)]}, {question}\n(stand or withdraw)\n"
}

fn with_answers(journal: Journal, objection: EntryId) -> Text {
  var shown = speech(journal, objection)
  for id in objections.answers(journal, objection) { shown += indented(speech(journal, id)) }
  shown
}

// What the newest entry has changed, a line for each thing. The decisions that it ended come last.
pub fn news(journal: Journal) -> List<Text> {
  lapses = rulings.newly_lapsed(journal)
    .map(proposal => "Your decision on proposal {proposal} has lapsed.")
  if announcement(journal) is some(first) { [first] + lapses } else { lapses }
}

// What the newest entry has done, if that isn't plain from the next question.
fn announcement(journal: Journal) -> Text? {
  // Agreement is announced exactly when a yes leaves every voice accepting the current wording.
  claim if journal.entries.last() is some(last) and last.act is :response(to, response) {
    if response is :agree(_)
        and journal.entries[to].act is :wording(proposal, _)
        and proposals.everyone_has_accepted(journal, proposal) {
      result is some(told) and told.starts_with("Proposal {proposal} is agreed")
    } else {
      result is none
    }
  }

  claim if journal.entries.last() is some(last)
      and last.act is not :response(_, _)
      and result is some(told) {
    match last.act {
      :wording(_, _) => told.starts_with("Nobody has accepted")
      :ruling(on, :decide) => told == "You've decided on proposal {journal.proposal_of(on)}."
      :ruling(on, :drop) => told.starts_with("Proposal {journal.proposal_of(on)} is set aside")
      :arrival(name) => told == "{name} has joined."
      :statement(_) | :response(_, _) => false
    }
  }

  match (try journal.entries.last()).act {
    :statement(_) => none
    :wording(proposal, _) =>
      "Nobody has accepted this wording of proposal {proposal} yet. Every voice will be asked."
    :response(to, response) => {
      :wording(proposal, _) = journal.entries[to].act else return none
      if response is not :agree(_) or not proposals.is_agreed(journal, proposal) { return none }
      "Proposal {proposal} is agreed: every voice can live with it. Go on, or /end for the script."
    }
    :ruling(on, :decide) => "You've decided on proposal {journal.proposal_of(on)}."
    :ruling(on, :drop) => "Proposal {journal.proposal_of(on)} is set aside. To bring it back, a voice can reword or revisit it."
    :arrival(name) => "{name} has joined."
  }
}

pub fn for_refusal(journal: Journal, refusal: Refusal) -> Text {
  match refusal {
    :set_aside(proposal) => "Proposal {proposal} has been set aside."
    :already_decided(proposal) => "You've already decided on proposal {proposal}."
    :waiting(voice) => "{journal.voices[voice]} is still waiting for an answer."
    :still_to_ask(voice, proposal) =>
      "{journal.voices[voice]} is still to be asked about proposal {proposal}."
  }
}

pub fn warning_before_end(journal: Journal) -> Text? {
  objection = try objections.oldest_unanswered(journal)
  objector = journal.voices[journal.voice_of(objection)]
  "{objector} is still waiting for an answer. Type /end again to end all the same."
}
