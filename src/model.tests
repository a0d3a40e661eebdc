// A plain model of the rules in README.md and NOTES.md. model_sessions.tests compares the program
// with it. It keeps its own tallies as the lines are typed, and calls none of the program's code,
// so one slip can't change both.
import ./agenda { Turn }
import ./pairings { Pairing }
import ./session { Refusal }

pub type Verb =
  | agree
  | object
  | condition
  | pass
  | stand
  | withdraw
  | say
  | propose
  | reword
  | revisit
  | decide
  | drop
  | join

pub fn Verb.is_objection(self) -> Bool { self is :object | :condition }

// A reply answers a line, one way or another. A pass isn't one.
fn Verb.is_reply(self) -> Bool { self is :agree or @is_objection() }

// In these sessions, every `agree` has words too.
pub fn Verb.has_words(self) -> Bool { @is_reply() or self is :say | :propose | :reword }

// Line n's words are "words n.", so any that are shown can be traced to the voice that typed them.
pub data Line { voice: Int, verb: Verb, about: Int?, proposal: Int?, newcomer: Int? = none }

pub const writer = -1  // In place of a voice, for the writer's own lines.

pub data Proposal {
  wording: Int,
  accepted: Map<Int, Int> = Map(),  // From a voice to the line in which it said yes.
  objections: List<Int> = [],       // Those that remain, oldest first.
  settled: Set<Int> = Set(),        // The voices that aren't to be asked about this wording again.
  decision: Int? = none,            // The line that decided on it, while that's in force.
  is_aside: Bool = false,
}

pub data Model {
  voice_count: Int,
  lines: List<Line> = [],
  proposals: List<Proposal> = [],
  disputes: List<Int> = [],  // The objections that remain, but not to a wording.
  replies: Map<Int, List<Int>> = Map(),  // From a line to all the replies to it, oldest first.
  reply_counts: Map<(Int, Int), Int> = Map(),  // From a listener and a speaker.
  passed: Set<(Int, Int)> = Set(),  // A voice, and a line that it has passed on.
  dodged: Set<(Int, Int)> = Set(),  // The same, for passes since the objector last stood by it.
  withdrawn: Set<Int> = Set(),
  last_stands: Map<Int, Int> = Map(),
  opened: Set<Int> = Set(),
  last_voice: Int = 0,
  quiet_voices: Int = 0,
}

pub fn Model.add(edit self, line: Line) {
  id = @lines.size
  @lines.push(line)
  @quiet_voices = 0
  if line.voice != writer { @last_voice = line.voice }
  if line.verb is :propose { @proposals.push(Proposal { wording: id }) }
  if line.verb is :reword and line.proposal is some(number) {
    @proposals[number - 1] = Proposal { wording: id }
  }

  if line.verb is :say { @opened.add(line.voice) }
  if line.verb is :join {
    @voice_count += 1
    for edit proposal in @proposals { proposal.decision = none }
  }

  about = line.about else return
  if edit @proposals.first_where(proposal => proposal.wording == about) is some(proposal) {
    proposal.settled.retain(other => other != line.voice)
    if line.verb is :agree | :pass { proposal.settled.add(line.voice) }
    if line.verb is :decide { proposal.decision = id }
    if line.verb is :object | :condition | :drop { proposal.decision = none }
    if line.verb is :drop | :revisit { proposal.is_aside = line.verb is :drop }
  }

  match line.verb {
    :agree | :object | :condition => @add_reply(id, about)
    :pass => {
      @passed.add((line.voice, about))
      @dodged.add((line.voice, about))
    }
    :stand => {
      @last_stands[about] = id
      @dodged.retain(((_, dodged)) => dodged != about)
    }
    :withdraw => {
      @withdrawn.add(about)
      @disputes.retain(other => other != about and @lines[other].about != about)
      for edit each_proposal in @proposals {
        each_proposal.objections.retain(other => other != about)
      }
    }
    :say | :propose | :reword | :revisit | :decide | :drop | :join => {}
  }
}

fn Model.add_reply(edit self, id: Int, about: Int) {
  Line { voice, verb, .. } = @lines[id]
  @replies.get_or_insert(about, []).push(id)
  @reply_counts.increment((voice, @lines[about].voice))
  if verb is :agree {
    if @lines[about].about is some(target) and @lines[target].voice == voice {
      @disputes.retain(other => other != about)
    }
  } else if @lines[about].verb is not :propose | :reword {
    @disputes.push(id)
  }

  for edit proposal in @proposals {
    if proposal.wording != about { continue }
    proposal.accepted.retain((other, _) => other != voice)
    if verb is :agree {
      proposal.accepted[voice] = id
      proposal.objections.retain(other => @lines[other].voice != voice)
    } else {
      proposal.objections.push(id)
    }
  }
}

pub fn Model.line_ids(self) -> List<Int> { List.filled_by(@lines.size, id => id) }

pub fn Model.others(self, line: Int) -> List<Int> {
  List.filled_by(@voice_count, voice => voice).filter(voice => voice != @lines[line].voice)
}

fn Model.target(self, objection: Int) -> Int {
  @lines[@lines[objection].about else panic("no target")].voice
}

// The replies that count. An answer to an objection counts as never given once it's withdrawn, but
// a voice that withdraws its objection to any other line has still heard that line.
pub fn Model.answers(self, line: Int) -> List<Int> {
  replies = @replies.get(line) else return []
  replies.filter(id => not (@lines[line].verb.is_objection() and @withdrawn.has(id)))
}

pub fn Model.is_waiting(self, id: Int) -> Bool {
  @lines[id].verb.is_objection() and not @withdrawn.has(id) and @answers(id).is_empty()
}

// Oldest first.
pub fn Model.unanswered(self) -> List<Int> { @line_ids().filter(id => @is_waiting(id)) }

pub fn Model.has_heard(self, voice: Int, line: Int) -> Bool {
  @passed.has((voice, line)) or @answers(line).any(id => @lines[id].voice == voice)
}

// The objection has been answered since it was made, or since its voice last stood by it.
pub fn Model.is_newly_answered(self, objection: Int) -> Bool {
  since = @last_stands.get(objection) else objection
  @answers(objection).any(id => id > since)
}

pub fn Model.latest_objection(self, proposal: Proposal, voice: Int) -> Int? {
  proposal.objections.last_where(id => @lines[id].voice == voice)
}

pub fn Model.reply_count(self, listener: Int, line: Int) -> Int {
  @reply_counts.get((listener, @lines[line].voice)) else 0
}

// Asks the most avoided of some listeners and lines. The older line wins a tie, then the first
// voice.
fn Model.ask(self, due: [(Int, Int)]) -> Turn? {
  (listener, line) = try due.min_by(((voice, id)) => (@reply_count(voice, id), id, voice))
  :reply(Pairing { listener, line })
}

// The proposal whose decision is the latest that's in force.
pub fn Model.last_decided(self) -> Proposal? {
  @proposals
    .filter(proposal => proposal.decision is not none)
    .max_by(proposal => proposal.decision else 0)
}

fn Model.has_last_word(self, objection: Int) -> Bool {
  decision = @last_decided()?.decision else return false
  not (@last_stands.get(objection) is some(stand) and stand > decision)
}

// The order of questions in NOTES.md.
pub fn Model.next_turn(self) -> Turn? {
  if @unanswered().first() is some(line) {
    listener = @others(line)
        .filter(voice => not @dodged.has((voice, line)))
        .min_by(voice => (@reply_count(voice, line), voice != @target(line), voice))
      else return :reconsider(line)
    return :reply(Pairing { listener, line })
  }

  for voice in 0..@voice_count {
    if not @opened.has(voice) { return :opening(voice) }
  }

  var objections = List<(Int, Int)>(), statements = List<(Int, Int)>()
  for id, line in @lines {
    for voice in @others(id) {
      if @has_heard(voice, id) or @withdrawn.has(id) { continue }
      if line.verb is :say { statements.push((voice, id)) }
      if line.verb.is_objection() and voice == @target(id) { objections.push((voice, id)) }
    }
  }

  if @ask(objections) is some(turn) { return turn }
  if @disputes.last_where(id => @is_newly_answered(id) or @has_last_word(id)) is some(id) {
    return :reconsider(id)
  }

  for proposal in @proposals {
    if proposal.is_aside { continue }
    for voices in [@others(proposal.wording), [@lines[proposal.wording].voice]] {
      due = voices.filter(voice => not proposal.settled.has(voice))
      if @ask(due.map(voice => (voice, proposal.wording))) is some(turn) { return turn }
    }
  }

  if @ask(statements) is some(turn) { return turn }
  if @quiet_voices == @voice_count { return none }
  :floor((@last_voice + 1 + @quiet_voices) % @voice_count)
}

// The voice whose turn it is, and any line that it's asked about.
pub fn Model.question(self, turn: Turn) -> (Int, Int?) {
  match turn {
    :opening(voice) | :floor(voice) => (voice, none)
    :reply(pairing) => (pairing.listener, pairing.line)
    :reconsider(objection) => (@lines[objection].voice, objection)
  }
}

// The moves that README.md offers on each turn.
pub fn Model.allows(self, turn: Turn, verb: Verb, proposal: Int) -> Bool {
  match verb {
    :agree | :object | :condition => turn is :reply(_)
    :pass => turn is :reply(_) | :floor(_)
    :stand | :withdraw => turn is :reconsider(_)
    :say | :propose => true
    :reword | :revisit => proposal <= @proposals.size
    :decide | :drop | :join => panic("the writer's lines aren't moves")
  }
}

// The line that a move adds. A pass on the open floor adds none.
pub fn Model.line_for(self, turn: Turn, verb: Verb, proposal: Int) -> Line? {
  (voice, about) = @question(turn)
  match verb {
    :pass if turn is :floor(_) => none
    :say => Line { voice, verb, about: none, proposal: none }
    :propose => Line { voice, verb, about: none, proposal: @proposals.size + 1 }
    :reword => Line { voice, verb, about: none, proposal }
    :revisit => Line { voice, verb, about: @proposals[proposal - 1].wording, proposal: none }
    else => Line { voice, verb, about, proposal: none }
  }
}

// The reasons in NOTES.md for refusing a ruling on a proposal that exists, in their order.
pub fn Model.refusal(self, verb: Verb, number: Int) -> Refusal? {
  proposal = @proposals[number - 1]
  if proposal.is_aside { return :set_aside(number) }
  if verb is :decide and proposal.decision is not none { return :already_decided(number) }
  if @unanswered().first() is some(oldest) { return :waiting(@lines[oldest].voice) }
  for voice in 0..@voice_count {
    if verb is :decide and not proposal.settled.has(voice) { return :still_to_ask(voice, number) }
  }

  none
}

pub fn Model.heading(self, id: Int) -> Text {
  line = @lines[id]
  about = line.about else id
  subject = if @lines[about].proposal is some(number) {
    "proposal {number}"
  } else {
    "Voice{@lines[about].voice}"
  }

  speaker: Text = if line.voice == writer { "(You" } else { "Voice{line.voice}" }
  "[{id + 1}] {speaker} " + match line.verb {
    :say => "says:"
    :propose => "puts forward {subject}:"
    :reword => "rewords {subject}:"
    :agree => "agrees with {subject} [{about + 1}]:"
    :object => "objects to {subject} [{about + 1}]:"
    :condition => "sets a condition for {subject} [{about + 1}]:"
    :pass => "gives no reply to {subject} [{about + 1}]."
    :stand => "stands by its objection [{about + 1}]."
    :withdraw => "withdraws its objection [{about + 1}]."
    :revisit => "asks to revisit {subject} [{about + 1}]."
    :decide => "decide on {subject} [{about + 1}].)"
    :drop => "set aside {subject} [{about + 1}].)"
    :join => "bring in Voice{line.newcomer else panic("nobody joined")}.)"
  }
}

// The lines that are quoted where the voices' positions are listed, in order.
pub fn Model.listing(self, proposal: Proposal) -> List<Int> {
  positions = proposal.accepted.values() + proposal.objections
  [proposal.wording] + positions.sorted_by(id => @lines[id].voice)
}

// What the journal says of each voice that has no objection to an open proposal.
pub fn Model.stances(self, proposal: Proposal) -> List<Text> {
  var stances = List<Text>()
  for voice in 0..@voice_count {
    if proposal.accepted.has(voice) {
      stances.push("Voice{voice} can live with it.")
    } else if @latest_objection(proposal, voice) is none {
      stances.push("Voice{voice} hasn't decided.")
    }
  }

  stances
}

// All that's quoted to a voice that's asked about a proposal, in order.
pub fn Model.replay(self, proposal: Proposal, voice: Int) -> List<Int> {
  wording = @lines[proposal.wording]
  latest_reply = @lines.find_last_where(
    line => line.voice == voice
      and line.verb.is_reply()
      and line.about is some(about)
      and @lines[about].proposal == wording.proposal
  )

  var shown = List<Int>()
  if latest_reply is some(reply)
      and @lines[reply].verb.is_objection()
      and @lines[reply].about != proposal.wording
      and not @withdrawn.has(reply) {
    shown += [reply] + @answers(reply)
  }

  if @latest_objection(proposal, voice) is some(objection) {
    return shown + [proposal.wording, objection] + @answers(objection)
  }

  shown + if voice == wording.voice { @listing(proposal) } else { [proposal.wording] }
}

pub fn Model.announcement(self) -> Text? {
  last = try @lines.last()
  if last.newcomer is some(voice) { return "Voice{voice} has joined." }
  if last.proposal is some(number) {
    return "Nobody has accepted this wording of proposal {number} yet. Every voice will be asked."
  }

  index = try @proposals.find_where(proposal => proposal.wording == last.about)
  if last.verb is :decide { return "You've decided on proposal {index + 1}." }
  if last.verb is :drop {
    return "Proposal {index + 1} is set aside. To bring it back, a voice can reword or revisit it."
  }

  if last.verb is not :agree or @proposals[index].accepted.size < @voice_count { return none }
  "Proposal {index + 1} is agreed: every voice can live with it. Go on, or /end for the script."
}
