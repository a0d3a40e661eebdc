// Plays generated sessions, and checks each turn, prompt, refusal and script against the model.
import random
import ./agenda { Turn }
import ./commands
import ./journal { Journal }
import ./model as models { Line, Model, Verb, writer }
import ./moves
import ./prompts
import ./proposals
import ./script
import ./session as sessions { Refusal, Session }

fn Model.check_turn(self, turn: Turn?) {
  expect turn == @next_turn()

  // The rules that matter most are also checked apart from that order.
  if @unanswered().first() is some(objection) {
    askable = @others(objection).filter(voice => not @dodged.has((voice, objection)))
    if askable.is_empty() {
      expect turn is some(:reconsider(id)) and id == objection
    } else {
      some(:reply(chosen)) = turn else panic("an objection was passed over")
      expect chosen.line == objection and askable.has(chosen.listener)
      expect askable.all(
        voice => @reply_count(chosen.listener, objection) <= @reply_count(voice, objection)
      )
    }
  }

  for id, line in @lines {
    for voice in @others(id) {
      if @has_heard(voice, id) { continue }
      if line.verb is :say and turn is some(:reply(chosen)) and @lines[chosen.line].verb is :say {
        expect @reply_count(chosen.listener, chosen.line) <= @reply_count(voice, id)
      }

      // Nothing is left unheard by the time that the floor opens.
      if turn is none | some(:floor(_)) {
        expect line.verb is not :say
        expect not @proposals.any(proposal => proposal.wording == id and not proposal.is_aside)
      }
    }
  }
}

fn rows_starting(shown: Str, prefix: Str) -> List<Text> {
  shown.lines().map(row => "{row.trim()}").filter(row => row.starts_with(prefix))
}

fn Model.check_prompt(self, journal: Journal, turn: Turn) {
  (voice, about) = @question(turn)
  prompt = prompts.for_turn(journal, turn)
  expect prompt.lines().any(row => row.starts_with("Voice{voice}, "))
  expect prompt.ends_with("\n(or as yourself: /decide N or /drop N)\n")
    == (turn is :floor(_) and @proposals.any(left => left.decision is none and not left.is_aside))

  quoted = @quoted_lines(prompt)
  line = about else return
  expect quoted.has(line)
  @check_remarks(prompt, turn, voice, line)

  // An objection is replayed with every answer that hasn't been withdrawn, and with no other.
  if @lines[line].verb.is_objection() {
    expect quoted.filter(id => @lines[id].about == line) == @answers(line)
  }
}

// The warning names the voice that has waited longest, and there's none if no voice is waiting.
fn Model.check_warning_before_end(self, journal: Journal) {
  expect prompts.warning_before_end(journal).map(warning => "{warning.cut(' ').0}")
    == @unanswered().first().map(id => "Voice{@lines[id].voice}")
}

// A prompt makes each of its remarks about the conversation only when it's true.
fn Model.check_remarks(self, prompt: Str, turn: Turn, voice: Int, about: Int) {
  Line { voice: speaker, verb, .. } = @lines[about]
  is_waiting = @is_waiting(about)
  is_asked_to_answer = turn is :reply(_) and verb.is_objection()
  proposal = @proposals.first_where(proposal => proposal.wording == about)
  has_accepted = proposal is some(asked) and asked.accepted.has(voice)
  has_objected = proposal is some(asked) and @latest_objection(asked, voice) is not none
  is_undecided_author =
    proposal is not none and voice == speaker and not has_accepted and not has_objected

  expect prompt.contains("Voice{speaker} is waiting for") == (is_asked_to_answer and is_waiting)
  expect prompt.contains("this was meant for you") == (is_asked_to_answer and not is_waiting)
  expect prompt.contains("nobody has answered you") == (turn is :reconsider(_) and is_waiting)
  is_last_word = turn is :reconsider(_) and not is_waiting and not @is_newly_answered(about)
  expect prompt.contains("you've been answered")
    == (has_objected or (turn is :reconsider(_) and not is_waiting and not is_last_word))
  expect prompt.contains("has been decided on") == is_last_word
  if is_last_word {
    wording = @last_decided()?.wording else panic("no decision is in force")
    expect @quoted_lines(prompt)[..2] == [wording, about]
    expect prompt.contains(", proposal {@lines[wording].proposal else 0} has been decided on.")
  }

  expect prompt.contains("you haven't replied to Voice{speaker} yet")
    == (verb is :say and @reply_count(voice, about) == 0)
  if @lines[about].proposal is some(number) and not is_undecided_author {
    expect prompt.contains("you live with proposal {number}") != has_accepted
    expect prompt.contains("you still live with proposal {number}") == has_accepted
  }

  expect prompt.contains("can you still live with") == has_accepted
  expect prompt.contains("to stay as you are") == (has_accepted or has_objected)
  expect prompt.contains("these are your words") == is_undecided_author
  if proposal is some(asked) {
    expect @quoted_lines(prompt) == @replay(asked, voice)
    if voice == speaker and not has_objected {
      expect rows_starting(prompt, "Voice").filter(row => not row.contains(",")) == @stances(asked)
    }
  }
}

// Returns the lines whose words are shown, after checking that each is under its own voice's name.
fn Model.quoted_lines(self, shown: Str) -> List<Int> {
  var quoted = List<Int>()
  rows = shown.lines()
  for at, row in rows {
    words = row.trim().strip_prefix("| ") else continue
    id = words.trim_prefix("words ").trim_suffix(".").to_int() else panic("nobody typed {words}")
    expect rows[at - 1].trim() == @heading(id)
    quoted.push(id)
  }

  quoted
}

fn Model.check_decided(self, shown: Str?) {
  decided = @proposals.filter(proposal => proposal.decision is not none)
  expect (shown is none) == decided.is_empty()
  expect rows_starting(shown else "", "") == decided.flat_map(proposal => {
    names = List
      .filled_by(@voice_count, voice => voice)
      .filter(voice => not proposal.accepted.has(voice))
      .map(voice => "Voice{voice}")
    verdict: Text = if names.is_empty() {
      "It is agreed."
    } else {
      "It isn't agreed: there's no yes from {names.join(", ")}."
    }

    rows: List<Text> = ["", @heading(proposal.wording), "| words {proposal.wording}.", verdict]
    rows
  })
}

fn Model.check_set_aside(self, shown: Str?) {
  aside = @proposals.filter(proposal => proposal.is_aside)
  expect (shown is none) == aside.is_empty()
  expect rows_starting(shown else "", "Voice") == aside.flat_map(proposal => @stances(proposal))
  expect @quoted_lines(shown else "") == aside.flat_map(proposal => @listing(proposal))
}

fn Model.check_script(self, journal: Journal) {
  whole = script.text(journal)
  (top, some(summary)) = whole.cut_text("\nAGREED\n") else panic("no heading")
  (conversation, decided) = top.cut_text("\nDECIDED\n")
  (agreed, some(bottom)) = summary.cut_text("\nREMAINING DISAGREEMENTS\n") else panic("no heading")
  (remaining, aside) = bottom.cut_text("\nSET ASIDE\n")
  names = List.filled_by(@voice_count, voice => "Voice{voice}")
  expect conversation.contains("\nVoices: {names.join(", ")}\n")
  @check_decided(decided)
  @check_set_aside(aside)
  expect @quoted_lines(conversation) == @line_ids().filter(id => @lines[id].verb.has_words())
  expect rows_starting(conversation, "[") == @line_ids().map(id => @heading(id))
  expect conversation.contains("(It stops here") == (@next_turn() is not (none | some(:floor(_))))

  var expected_agreed = List<Int>()
  var expected_remaining = List<Int>()
  var expected_stances = List<Text>()
  for index, proposal in @proposals {
    is_agreed = proposal.accepted.size == @voice_count
    expect proposals.is_agreed(journal, index + 1) == is_agreed
    if proposal.is_aside { continue }

    // Wherever a voice is said to live with a proposal, the words of its yes are quoted.
    if is_agreed {
      expected_agreed += @listing(proposal)
    } else {
      expected_remaining += @listing(proposal)
      expected_stances += @stances(proposal)
    }
  }

  for id, line in @lines {
    if @proposals.any(proposal => proposal.objections.has(id)) { continue }
    if @is_waiting(id) or @disputes.has(id) {
      expected_remaining += [line.about else panic("no target"), id]
    }
  }

  expect @quoted_lines(agreed) == expected_agreed
  expect @quoted_lines(remaining) == expected_remaining
  expect bottom.count("Nobody has answered this.") == @unanswered().size
  expect @unanswered().all(id => bottom.contains("| words {id}.\n    Nobody has answered this.\n"))
  expect rows_starting(remaining, "Voice") == expected_stances
  expect not remaining.contains("Every voice")
}

// Adds a line that the session has just recorded, and checks what the journal says of it.
fn Model.follow(edit self, journal: Journal, line: Line) {
  was_decided = @proposals.map(proposal => proposal.decision is not none)
  @add(line)

  var news = List<Text>()
  if @announcement() is some(first) { news.push(first) }
  for index, had_decision in was_decided {
    if had_decision and @proposals[index].decision is none {
      news.push("Your decision on proposal {index + 1} has lapsed.")
    }
  }

  expect prompts.news(journal) == news
}

fn rule(edit session: Session, edit model: Model, verb: Verb, proposal: Int) {
  some(:rule(ruling, number)) = commands.parse("/{verb.name} {proposal}") else panic("not a ruling")
  expect number == proposal
  if proposal > model.proposals.size {
    expect session.rule(ruling, proposal) fails sessions.Problem.no_such_proposal
    return
  }

  session.rule(ruling, proposal) catch Refusal(reason) {
    expect reason == model.refusal(verb, proposal)
    return
  }

  expect model.refusal(verb, proposal) is none
  about = model.proposals[proposal - 1].wording
  model.follow(session.journal, Line { voice: writer, verb, about, proposal: none })
}

fn join(edit session: Session, edit model: Model) {
  newcomer = model.voice_count
  for voice in 0..newcomer { expect session.join("VOICE{voice}") fails :name_is_taken }

  some(:join(name)) = commands.parse("/join Voice{newcomer}") else panic("not an arrival")
  session.join(name)
  line = Line { voice: writer, verb: :join, about: none, proposal: none, newcomer }
  model.follow(session.journal, line)
}

// Types the move, which has to be refused unless the model allows it.
fn play(edit session: Session, edit model: Model, turn: Turn, verb: Verb, proposal: Int) {
  number = if verb is :reword | :revisit { " {proposal}" } else { "" }
  words = if verb.has_words() { " words {model.lines.size}." } else { "" }
  move = moves.parse("{verb.name}{number}{words}")
  if not model.allows(turn, verb, proposal) {
    expect session.play(move) fails _
    return
  }

  _ = session.play(move)
  if model.line_for(turn, verb, proposal) is some(line) {
    model.follow(session.journal, line)
  } else {
    model.quiet_voices += 1
  }
}

type VoiceCount = Int where 2 <= it <= 5

const turn_verbs: List<Verb> = Verb.all.filter(verb => verb is not :join)

// Agreeing is likeliest, so that arguments end and proposals get through.
const likely_verbs: List<Verb> = [
  :agree,
  :agree,
  :agree,
  :agree,
  :agree,
  :pass,
  :pass,
  :stand,
  :withdraw,
  :object,
]

// With these, arguments run deep and are then taken back.
const quarrel_verbs: List<Verb> = [:agree, :object, :object, :pass, :pass, :pass, :stand, :withdraw]

// Moves are drawn at random until this step, and from then on the voices only pass and withdraw. It
// leaves time for a few proposals, decisions and arrivals. Each check reads the whole conversation,
// so longer sessions would mean fewer of them.
const winding_down_step = 70

// A session that gets this far is taken to be going in circles. Of 15,000 that were drawn, none
// took 240 steps.
const max_steps = 400

test "a session keeps every rule, and can always be brought to its end" (
  seed: u32,
  voice_count: VoiceCount,
) {
  set_time_limit(120s)

  // An arrival ends every decision, so each session is also held with none.
  (late_voices, usual_verbs) = each((0, likely_verbs), (3, likely_verbs), (1, quarrel_verbs))
  var rng = random.new(seed), model = Model { voice_count }
  var session =
    Session(Journal("Should I move?", List.filled_by(voice_count, voice => "Voice{voice}")))
  var step = 0
  while session.turn() is some(turn) {
    step += 1
    expect step < max_steps
    model.check_turn(turn)
    model.check_prompt(session.journal, turn)
    model.check_warning_before_end(session.journal)

    is_lively = step < winding_down_step
    verb: Verb = match turn {
      :opening(_) => :say
      _ if is_lively => rng.choice(if rng.below(3) == 0 { turn_verbs[..] } else { usual_verbs[..] })
        else panic("no verbs")
      :reconsider(_) => :withdraw
      else => :pass
    }

    proposal = 1 + rng.below(2)
    if verb is :decide | :drop {
      rule(edit session, edit model, verb, proposal)
    } else {
      play(edit session, edit model, turn, verb, proposal)
    }

    // A decision is only allowed at a few moments, so it's also tried between the turns.
    if voice_count <= model.lines.size
        and is_lively
        and session.turn() is not none
        and rng.below(4) == 0 {
      rule(edit session, edit model, :decide, 1 + rng.below(3))
    }

    if model.voice_count < voice_count + late_voices
        and is_lively
        and session.turn() is not none
        and rng.below(25) == 0 {
      join(edit session, edit model)
    }

    if step % 5 == 0 { model.check_script(session.journal) }
  }

  model.check_turn(none)
  model.check_script(session.journal)
}
