// Plays generated sessions, and checks each rule in NOTES.md against a model that keeps its own
// tallies as the lines are typed, and works out each turn for itself.
import random
import ./agenda { Turn }
import ./commands
import ./journal { Journal }
import ./moves
import ./pairings { Pairing }
import ./prompts
import ./proposals
import ./script
import ./session as sessions { Refusal, Session }

type Verb =
  | agree
  | object
  | condition
  | pass
  | stand
  | withdraw
  | say
  | propose
  | reword
  | revisit
  | decide
  | drop
  | join

fn Verb.is_objection(self) -> Bool { self is :object | :condition }

// A reply answers a line, one way or another. A pass isn't one.
fn Verb.is_reply(self) -> Bool { self is :agree or @is_objection() }

// In these sessions, every `agree` has words too.
fn Verb.has_words(self) -> Bool { @is_reply() or self is :say | :propose | :reword }

type VoiceCount = Int where 2 <= it <= 5

// Line n's words are "words n.", so any that are shown can be traced to the voice that typed them.
type Line { voice: Int, verb: Verb, about: Int?, proposal: Int?, newcomer: Int? = none }

const writer = -1  // In place of a voice, for the writer's own lines.

type Proposal {
  wording: Int,
  accepted: Map<Int, Int> = Map(),  // From a voice to the line in which it said yes.
  objections: List<Int> = [],       // Those that remain, oldest first.
  settled: Set<Int> = Set(),        // The voices that aren't to be asked about this wording again.
  decision: Int? = none,            // The line that decided on it, while that's in force.
  is_aside: Bool = false,
}

type Model {
  voice_count: Int,
  lines: List<Line> = [],
  proposals: List<Proposal> = [],
  disputes: List<Int> = [],  // The objections that remain, but not to a wording.
  replies: Map<Int, List<Int>> = Map(),  // From a line to all the replies to it, oldest first.
  reply_counts: Map<(Int, Int), Int> = Map(),  // From a listener and a speaker.
  passed: Set<(Int, Int)> = Set(),  // A voice, and a line that it has passed on.
  dodged: Set<(Int, Int)> = Set(),  // The same, for passes since the objector last stood by it.
  withdrawn: Set<Int> = Set(),
  last_stands: Map<Int, Int> = Map(),
  opened: Set<Int> = Set(),
  last_voice: Int = 0,
  quiet_voices: Int = 0,
}

fn Model.add(edit self, line: Line) {
  id = @lines.size
  @lines.push(line)
  @quiet_voices = 0
  if line.voice != writer { @last_voice = line.voice }
  if line.verb is :propose { @proposals.push(Proposal { wording: id }) }
  if line.verb is :reword and line.proposal is some(number) {
    @proposals[number - 1] = Proposal { wording: id }
  }

  if line.verb is :say { @opened.add(line.voice) }
  if line.verb is :join {
    @voice_count += 1
    for edit proposal in @proposals { proposal.decision = none }
  }

  about = line.about else return
  if edit @proposals.first_where(proposal => proposal.wording == about) is some(proposal) {
    proposal.settled.retain(other => other != line.voice)
    if line.verb is :agree | :pass { proposal.settled.add(line.voice) }
    if line.verb is :decide { proposal.decision = id }
    if line.verb is :object | :condition | :drop { proposal.decision = none }
    if line.verb is :drop | :revisit { proposal.is_aside = line.verb is :drop }
  }

  match line.verb {
    :agree | :object | :condition => @add_reply(id, about)
    :pass => {
      @passed.add((line.voice, about))
      @dodged.add((line.voice, about))
    }
    :stand => {
      @last_stands[about] = id
      @dodged.retain(((_, dodged)) => dodged != about)
    }
    :withdraw => {
      @withdrawn.add(about)
      @disputes.retain(other => other != about and @lines[other].about != about)
      for edit each_proposal in @proposals {
        each_proposal.objections.retain(other => other != about)
      }
    }
    :say | :propose | :reword | :revisit | :decide | :drop | :join => {}
  }
}

fn Model.add_reply(edit self, id: Int, about: Int) {
  Line { voice, verb, .. } = @lines[id]
  @replies.get_or_insert(about, []).push(id)
  @reply_counts.increment((voice, @lines[about].voice))
  if verb is :agree {
    if @lines[about].about is some(target) and @lines[target].voice == voice {
      @disputes.retain(other => other != about)
    }
  } else if @lines[about].verb is not :propose | :reword {
    @disputes.push(id)
  }

  for edit proposal in @proposals {
    if proposal.wording != about { continue }
    proposal.accepted.retain((other, _) => other != voice)
    if verb is :agree {
      proposal.accepted[voice] = id
      proposal.objections.retain(other => @lines[other].voice != voice)
    } else {
      proposal.objections.push(id)
    }
  }
}

// The replies that count. An answer to an objection counts as never given once it's withdrawn, but
// a voice that withdraws its objection to any other line has still heard that line.
fn Model.answers(self, line: Int) -> List<Int> {
  replies = @replies.get(line) else return []
  replies.filter(id => not (@lines[line].verb.is_objection() and @withdrawn.has(id)))
}

fn Model.is_waiting(self, id: Int) -> Bool {
  @lines[id].verb.is_objection() and not @withdrawn.has(id) and @answers(id).is_empty()
}

// Oldest first.
fn Model.unanswered(self) -> List<Int> { @line_ids().filter(id => @is_waiting(id)) }

fn Model.has_heard(self, voice: Int, line: Int) -> Bool {
  @passed.has((voice, line)) or @answers(line).any(id => @lines[id].voice == voice)
}

// The objection has been answered since it was made, or since its voice last stood by it.
fn Model.is_newly_answered(self, objection: Int) -> Bool {
  since = @last_stands.get(objection) else objection
  @answers(objection).any(id => id > since)
}

fn Model.line_ids(self) -> List<Int> { List.filled_by(@lines.size, id => id) }

fn Model.latest_objection(self, proposal: Proposal, voice: Int) -> Int? {
  proposal.objections.last_where(id => @lines[id].voice == voice)
}

// The lines that are quoted where the voices' positions are listed, in order.
fn Model.listing(self, proposal: Proposal) -> List<Int> {
  positions = proposal.accepted.values() + proposal.objections
  [proposal.wording] + positions.sorted_by(id => @lines[id].voice)
}

fn Model.reply_count(self, listener: Int, line: Int) -> Int {
  @reply_counts.get((listener, @lines[line].voice)) else 0
}

fn Model.others(self, line: Int) -> List<Int> {
  List.filled_by(@voice_count, voice => voice).filter(voice => voice != @lines[line].voice)
}

fn Model.target(self, objection: Int) -> Int {
  @lines[@lines[objection].about else panic("no target")].voice
}

// Asks the most avoided of some listeners and lines. The older line wins a tie, then the first
// voice.
fn Model.ask(self, due: [(Int, Int)]) -> Turn? {
  (listener, line) = try due.min_by(((voice, id)) => (@reply_count(voice, id), id, voice))
  :reply(Pairing { listener, line })
}

// The proposal whose decision is the latest that's in force.
fn Model.last_decided(self) -> Proposal? {
  @proposals
    .filter(proposal => proposal.decision is not none)
    .max_by(proposal => proposal.decision else 0)
}

fn Model.has_last_word(self, objection: Int) -> Bool {
  decision = @last_decided()?.decision else return false
  not (@last_stands.get(objection) is some(stand) and stand > decision)
}

// The order of questions in NOTES.md.
fn Model.next_turn(self) -> Turn? {
  if @unanswered().first() is some(line) {
    listener = @others(line)
        .filter(voice => not @dodged.has((voice, line)))
        .min_by(voice => (@reply_count(voice, line), voice != @target(line), voice))
      else return :reconsider(line)
    return :reply(Pairing { listener, line })
  }

  for voice in 0..@voice_count {
    if not @opened.has(voice) { return :opening(voice) }
  }

  var objections = List<(Int, Int)>(), statements = List<(Int, Int)>()
  for id, line in @lines {
    for voice in @others(id) {
      if @has_heard(voice, id) or @withdrawn.has(id) { continue }
      if line.verb is :say { statements.push((voice, id)) }
      if line.verb.is_objection() and voice == @target(id) { objections.push((voice, id)) }
    }
  }

  if @ask(objections) is some(turn) { return turn }
  if @disputes.last_where(id => @is_newly_answered(id) or @has_last_word(id)) is some(id) {
    return :reconsider(id)
  }

  for proposal in @proposals {
    if proposal.is_aside { continue }
    for voices in [@others(proposal.wording), [@lines[proposal.wording].voice]] {
      due = voices.filter(voice => not proposal.settled.has(voice))
      if @ask(due.map(voice => (voice, proposal.wording))) is some(turn) { return turn }
    }
  }

  if @ask(statements) is some(turn) { return turn }
  if @quiet_voices == @voice_count { return none }
  :floor((@last_voice + 1 + @quiet_voices) % @voice_count)
}

fn Model.check_turn(self, turn: Turn?) {
  expect turn == @next_turn()

  // The rules that matter most are also checked apart from that order.
  if @unanswered().first() is some(objection) {
    askable = @others(objection).filter(voice => not @dodged.has((voice, objection)))
    if askable.is_empty() {
      expect turn is some(:reconsider(id)) and id == objection
    } else {
      some(:reply(chosen)) = turn else panic("an objection was passed over")
      expect chosen.line == objection and askable.has(chosen.listener)
      expect askable.all(
        voice => @reply_count(chosen.listener, objection) <= @reply_count(voice, objection)
      )
    }
  }

  for id, line in @lines {
    for voice in @others(id) {
      if @has_heard(voice, id) { continue }
      if line.verb is :say and turn is some(:reply(chosen)) and @lines[chosen.line].verb is :say {
        expect @reply_count(chosen.listener, chosen.line) <= @reply_count(voice, id)
      }

      // Nothing is left unheard by the time that the floor opens.
      if turn is none | some(:floor(_)) {
        expect line.verb is not :say
        expect not @proposals.any(proposal => proposal.wording == id and not proposal.is_aside)
      }
    }
  }
}

fn Model.heading(self, id: Int) -> Text {
  line = @lines[id]
  about = line.about else id
  subject = if @lines[about].proposal is some(number) {
    "proposal {number}"
  } else {
    "Voice{@lines[about].voice}"
  }

  speaker: Text = if line.voice == writer { "(You" } else { "Voice{line.voice}" }
  "[{id + 1}] {speaker} " + match line.verb {
    :say => "says:"
    :propose => "puts forward {subject}:"
    :reword => "rewords {subject}:"
    :agree => "agrees with {subject} [{about + 1}]:"
    :object => "objects to {subject} [{about + 1}]:"
    :condition => "sets a condition for {subject} [{about + 1}]:"
    :pass => "gives no reply to {subject} [{about + 1}]."
    :stand => "stands by its objection [{about + 1}]."
    :withdraw => "withdraws its objection [{about + 1}]."
    :revisit => "asks to revisit {subject} [{about + 1}]."
    :decide => "decide on {subject} [{about + 1}].)"
    :drop => "set aside {subject} [{about + 1}].)"
    :join => "bring in Voice{line.newcomer else panic("nobody joined")}.)"
  }
}

// What the journal says of each voice that has no objection to an open proposal.
fn Model.stances(self, proposal: Proposal) -> List<Text> {
  var stances = List<Text>()
  for voice in 0..@voice_count {
    if proposal.accepted.has(voice) {
      stances.push("Voice{voice} can live with it.")
    } else if @latest_objection(proposal, voice) is none {
      stances.push("Voice{voice} hasn't decided.")
    }
  }

  stances
}

fn rows_starting(shown: Str, prefix: Str) -> List<Text> {
  shown.lines().map(row => "{row.trim()}").filter(row => row.starts_with(prefix))
}

fn Model.announcement(self) -> Text? {
  last = try @lines.last()
  if last.newcomer is some(voice) { return "Voice{voice} has joined." }
  if last.proposal is some(number) {
    return "Nobody has accepted this wording of proposal {number} yet. Every voice will be asked."
  }

  index = try @proposals.find_where(proposal => proposal.wording == last.about)
  if last.verb is :decide { return "You've decided on proposal {index + 1}." }
  if last.verb is :drop {
    return "Proposal {index + 1} is set aside. To bring it back, a voice can reword or revisit it."
  }

  if last.verb is not :agree or @proposals[index].accepted.size < @voice_count { return none }
  "Proposal {index + 1} is agreed: every voice can live with it. Go on, or /end for the script."
}

fn Model.check_prompt(self, journal: Journal, turn: Turn) {
  (voice, about) = @question(turn)
  prompt = prompts.for_turn(journal, turn)
  expect prompt.lines().any(row => row.starts_with("Voice{voice}, "))
  expect prompt.ends_with("\n(or as yourself: /decide N or /drop N)\n")
    == (turn is :floor(_) and @proposals.any(left => left.decision is none and not left.is_aside))

  quoted = @quoted_lines(prompt)
  line = about else return
  expect quoted.has(line)
  @check_remarks(prompt, turn, voice, line)

  // An objection is replayed with every answer that hasn't been withdrawn, and with no other.
  if @lines[line].verb.is_objection() {
    expect quoted.filter(id => @lines[id].about == line) == @answers(line)
  }
}

// The warning names the voice that has waited longest, and there's none if no voice is waiting.
fn Model.check_warning_before_end(self, journal: Journal) {
  expect prompts.warning_before_end(journal).map(warning => "{warning.cut(' ').0}")
    == @unanswered().first().map(id => "Voice{@lines[id].voice}")
}

// A prompt makes each of its remarks about the conversation only when it's true.
fn Model.check_remarks(self, prompt: Str, turn: Turn, voice: Int, about: Int) {
  Line { voice: speaker, verb, .. } = @lines[about]
  is_waiting = @is_waiting(about)
  is_asked_to_answer = turn is :reply(_) and verb.is_objection()
  proposal = @proposals.first_where(proposal => proposal.wording == about)
  has_accepted = proposal is some(asked) and asked.accepted.has(voice)
  has_objected = proposal is some(asked) and @latest_objection(asked, voice) is not none
  is_undecided_author =
    proposal is not none and voice == speaker and not has_accepted and not has_objected

  expect prompt.contains("Voice{speaker} is waiting for") == (is_asked_to_answer and is_waiting)
  expect prompt.contains("this was meant for you") == (is_asked_to_answer and not is_waiting)
  expect prompt.contains("nobody has answered you") == (turn is :reconsider(_) and is_waiting)
  is_last_word = turn is :reconsider(_) and not is_waiting and not @is_newly_answered(about)
  expect prompt.contains("you've been answered")
    == (has_objected or (turn is :reconsider(_) and not is_waiting and not is_last_word))
  expect prompt.contains("has been decided on") == is_last_word
  if is_last_word {
    wording = @last_decided()?.wording else panic("no decision is in force")
    expect @quoted_lines(prompt)[..2] == [wording, about]
    expect prompt.contains(", proposal {@lines[wording].proposal else 0} has been decided on.")
  }

  expect prompt.contains("you haven't replied to Voice{speaker} yet")
    == (verb is :say and @reply_count(voice, about) == 0)
  if @lines[about].proposal is some(number) and not is_undecided_author {
    expect prompt.contains("you live with proposal {number}") != has_accepted
    expect prompt.contains("you still live with proposal {number}") == has_accepted
  }

  expect prompt.contains("can you still live with") == has_accepted
  expect prompt.contains("to stay as you are") == (has_accepted or has_objected)
  expect prompt.contains("these are your words") == is_undecided_author
  if proposal is some(asked) {
    expect @quoted_lines(prompt) == @replay(asked, voice)
    if voice == speaker and not has_objected {
      expect rows_starting(prompt, "Voice").filter(row => not row.contains(",")) == @stances(asked)
    }
  }
}

// All that's quoted to a voice that's asked about a proposal, in order.
fn Model.replay(self, proposal: Proposal, voice: Int) -> List<Int> {
  wording = @lines[proposal.wording]
  latest_reply = @lines.find_last_where(
    line => line.voice == voice
      and line.verb.is_reply()
      and line.about is some(about)
      and @lines[about].proposal == wording.proposal
  )

  var shown = List<Int>()
  if latest_reply is some(reply)
      and @lines[reply].verb.is_objection()
      and @lines[reply].about != proposal.wording
      and not @withdrawn.has(reply) {
    shown += [reply] + @answers(reply)
  }

  if @latest_objection(proposal, voice) is some(objection) {
    return shown + [proposal.wording, objection] + @answers(objection)
  }

  shown + if voice == wording.voice { @listing(proposal) } else { [proposal.wording] }
}

// Returns the lines whose words are shown, after checking that each is under its own voice's name.
fn Model.quoted_lines(self, shown: Str) -> List<Int> {
  var quoted = List<Int>()
  rows = shown.lines()
  for at, row in rows {
    words = row.trim().strip_prefix("| ") else continue
    id = words.trim_prefix("words ").trim_suffix(".").to_int() else panic("nobody typed {words}")
    expect rows[at - 1].trim() == @heading(id)
    quoted.push(id)
  }

  quoted
}

fn Model.check_decided(self, shown: Str?) {
  decided = @proposals.filter(proposal => proposal.decision is not none)
  expect (shown is none) == decided.is_empty()
  expect rows_starting(shown else "", "") == decided.flat_map(proposal => {
    names = List
      .filled_by(@voice_count, voice => voice)
      .filter(voice => not proposal.accepted.has(voice))
      .map(voice => "Voice{voice}")
    verdict: Text = if names.is_empty() {
      "It is agreed."
    } else {
      "It isn't agreed: there's no yes from {names.join(", ")}."
    }

    rows: List<Text> = ["", @heading(proposal.wording), "| words {proposal.wording}.", verdict]
    rows
  })
}

fn Model.check_set_aside(self, shown: Str?) {
  aside = @proposals.filter(proposal => proposal.is_aside)
  expect (shown is none) == aside.is_empty()
  expect rows_starting(shown else "", "Voice") == aside.flat_map(proposal => @stances(proposal))
  expect @quoted_lines(shown else "") == aside.flat_map(proposal => @listing(proposal))
}

fn Model.check_script(self, journal: Journal) {
  whole = script.text(journal)
  (top, some(summary)) = whole.cut_text("\nAGREED\n") else panic("no heading")
  (conversation, decided) = top.cut_text("\nDECIDED\n")
  (agreed, some(bottom)) = summary.cut_text("\nREMAINING DISAGREEMENTS\n") else panic("no heading")
  (remaining, aside) = bottom.cut_text("\nSET ASIDE\n")
  names = List.filled_by(@voice_count, voice => "Voice{voice}")
  expect conversation.contains("\nVoices: {names.join(", ")}\n")
  @check_decided(decided)
  @check_set_aside(aside)
  expect @quoted_lines(conversation) == @line_ids().filter(id => @lines[id].verb.has_words())
  expect rows_starting(conversation, "[") == @line_ids().map(id => @heading(id))
  expect conversation.contains("(It stops here") == (@next_turn() is not (none | some(:floor(_))))

  var expected_agreed = List<Int>()
  var expected_remaining = List<Int>()
  var expected_stances = List<Text>()
  for index, proposal in @proposals {
    is_agreed = proposal.accepted.size == @voice_count
    expect proposals.is_agreed(journal, index + 1) == is_agreed
    if proposal.is_aside { continue }

    // Wherever a voice is said to live with a proposal, the words of its yes are quoted.
    if is_agreed {
      expected_agreed += @listing(proposal)
    } else {
      expected_remaining += @listing(proposal)
      expected_stances += @stances(proposal)
    }
  }

  for id, line in @lines {
    if @proposals.any(proposal => proposal.objections.has(id)) { continue }
    if @is_waiting(id) or @disputes.has(id) {
      expected_remaining += [line.about else panic("no target"), id]
    }
  }

  expect @quoted_lines(agreed) == expected_agreed
  expect @quoted_lines(remaining) == expected_remaining
  expect bottom.count("Nobody has answered this.") == @unanswered().size
  expect @unanswered().all(id => bottom.contains("| words {id}.\n    Nobody has answered this.\n"))
  expect rows_starting(remaining, "Voice") == expected_stances
  expect not remaining.contains("Every voice")
}

// The voice whose turn it is, and any line that it's asked about.
fn Model.question(self, turn: Turn) -> (Int, Int?) {
  match turn {
    :opening(voice) | :floor(voice) => (voice, none)
    :reply(pairing) => (pairing.listener, pairing.line)
    :reconsider(objection) => (@lines[objection].voice, objection)
  }
}

// The moves that README.md offers on each turn.
fn Model.allows(self, turn: Turn, verb: Verb, proposal: Int) -> Bool {
  match verb {
    :agree | :object | :condition => turn is :reply(_)
    :pass => turn is :reply(_) | :floor(_)
    :stand | :withdraw => turn is :reconsider(_)
    :say | :propose => true
    :reword | :revisit => proposal <= @proposals.size
    :decide | :drop | :join => panic("the writer's lines aren't moves")
  }
}

// The line that a move adds. A pass on the open floor adds none.
fn Model.line_for(self, turn: Turn, verb: Verb, proposal: Int) -> Line? {
  (voice, about) = @question(turn)
  match verb {
    :pass if turn is :floor(_) => none
    :say => Line { voice, verb, about: none, proposal: none }
    :propose => Line { voice, verb, about: none, proposal: @proposals.size + 1 }
    :reword => Line { voice, verb, about: none, proposal }
    :revisit => Line { voice, verb, about: @proposals[proposal - 1].wording, proposal: none }
    else => Line { voice, verb, about, proposal: none }
  }
}

// The reasons in NOTES.md for refusing a ruling on a proposal that exists, in their order.
fn Model.refusal(self, verb: Verb, number: Int) -> Refusal? {
  proposal = @proposals[number - 1]
  if proposal.is_aside { return :set_aside(number) }
  if verb is :decide and proposal.decision is not none { return :already_decided(number) }
  if @unanswered().first() is some(oldest) { return :waiting(@lines[oldest].voice) }
  for voice in 0..@voice_count {
    if verb is :decide and not proposal.settled.has(voice) { return :still_to_ask(voice, number) }
  }

  none
}

// Adds a line that the session has just recorded, and checks what the journal says of it.
fn Model.follow(edit self, journal: Journal, line: Line) {
  was_decided = @proposals.map(proposal => proposal.decision is not none)
  @add(line)

  var news = List<Text>()
  if @announcement() is some(first) { news.push(first) }
  for index, had_decision in was_decided {
    if had_decision and @proposals[index].decision is none {
      news.push("Your decision on proposal {index + 1} has lapsed.")
    }
  }

  expect prompts.news(journal) == news
}

fn rule(edit session: Session, edit model: Model, verb: Verb, proposal: Int) {
  some(:rule(ruling, number)) = commands.parse("/{verb.name} {proposal}") else panic("not a ruling")
  expect number == proposal
  if proposal > model.proposals.size {
    expect session.rule(ruling, proposal) fails sessions.Problem.no_such_proposal
    return
  }

  session.rule(ruling, proposal) catch Refusal(reason) {
    expect reason == model.refusal(verb, proposal)
    return
  }

  expect model.refusal(verb, proposal) is none
  about = model.proposals[proposal - 1].wording
  model.follow(session.journal, Line { voice: writer, verb, about, proposal: none })
}

fn join(edit session: Session, edit model: Model) {
  newcomer = model.voice_count
  for voice in 0..newcomer { expect session.join("VOICE{voice}") fails :name_is_taken }

  some(:join(name)) = commands.parse("/join Voice{newcomer}") else panic("not an arrival")
  session.join(name)
  line = Line { voice: writer, verb: :join, about: none, proposal: none, newcomer }
  model.follow(session.journal, line)
}

// Types the move, which has to be refused unless the model allows it.
fn play(edit session: Session, edit model: Model, turn: Turn, verb: Verb, proposal: Int) {
  number = if verb is :reword | :revisit { " {proposal}" } else { "" }
  words = if verb.has_words() { " words {model.lines.size}." } else { "" }
  move = moves.parse("{verb.name}{number}{words}")
  if not model.allows(turn, verb, proposal) {
    expect session.play(move) fails _
    return
  }

  _ = session.play(move)
  if model.line_for(turn, verb, proposal) is some(line) {
    model.follow(session.journal, line)
  } else {
    model.quiet_voices += 1
  }
}

const turn_verbs: List<Verb> = Verb.all.filter(verb => verb is not :join)

// Agreeing is likeliest, so that arguments end and proposals get through.
const likely_verbs: List<Verb> = [
  :agree,
  :agree,
  :agree,
  :agree,
  :agree,
  :pass,
  :pass,
  :stand,
  :withdraw,
  :object,
]

// With these, arguments run deep and are then taken back.
const quarrel_verbs: List<Verb> = [:agree, :object, :object, :pass, :pass, :pass, :stand, :withdraw]

// Moves are drawn at random until this step, and from then on the voices only pass and withdraw. It
// leaves time for a few proposals, decisions and arrivals. Each check reads the whole conversation,
// so longer sessions would mean fewer of them.
const winding_down_step = 70

// A session that gets this far is taken to be going in circles. Of 15,000 that were drawn, none
// took 240 steps.
const max_steps = 400

test "a session keeps every rule, and can always be brought to its end" (
  seed: u32,
  voice_count: VoiceCount,
) {
  set_time_limit(120s)

  // An arrival ends every decision, so each session is also held with none.
  (late_voices, usual_verbs) = each((0, likely_verbs), (3, likely_verbs), (1, quarrel_verbs))
  var rng = random.new(seed), model = Model { voice_count }
  var session =
    Session(Journal("Should I move?", List.filled_by(voice_count, voice => "Voice{voice}")))
  var step = 0
  while session.turn() is some(turn) {
    step += 1
    expect step < max_steps
    model.check_turn(turn)
    model.check_prompt(session.journal, turn)
    model.check_warning_before_end(session.journal)

    is_lively = step < winding_down_step
    verb: Verb = match turn {
      :opening(_) => :say
      _ if is_lively => rng.choice(if rng.below(3) == 0 { turn_verbs[..] } else { usual_verbs[..] })
        else panic("no verbs")
      :reconsider(_) => :withdraw
      else => :pass
    }

    proposal = 1 + rng.below(2)
    if verb is :decide | :drop {
      rule(edit session, edit model, verb, proposal)
    } else {
      play(edit session, edit model, turn, verb, proposal)
    }

    // A decision is only allowed at a few moments, so it's also tried between the turns.
    if voice_count <= model.lines.size
        and is_lively
        and session.turn() is not none
        and rng.below(4) == 0 {
      rule(edit session, edit model, :decide, 1 + rng.below(3))
    }

    if model.voice_count < voice_count + late_voices
        and is_lively
        and session.turn() is not none
        and rng.below(25) == 0 {
      join(edit session, edit model)
    }

    if step % 5 == 0 { model.check_script(session.journal) }
  }

  model.check_turn(none)
  model.check_script(session.journal)
}
