// Reads what the writer types as a voice, or to rule or bring a voice in. The first word says what
// kind of move it is, so the journal never has to guess at what the rest means.
import unicode
import ./journal { ProposalNumber, Response, Ruling }
import ./names
import ./words { Words }

pub type Move =
  | respond(Response)  // To whichever line the journal is asking about.
  | say(Words)
  | propose(Words)
  | reword(proposal: ProposalNumber, words: Words)
  | revisit(ProposalNumber)

pub table Problem       | message: Str {
  unknown_verb          | "Begin with a word that says what this voice is doing."
  needs_number          | "Give the proposal's number, as in: reword 1 Go in June, or: revisit 1"
  ruling_needs_number   | "Give the proposal's number, as in /decide 1 or /drop 1."
  needs_name            | "Give the voice's name, as in /join Afraid."
  extra_words           | "That move takes no words, and they'd be lost."
  conditional_agreement | "That sounds like a condition. If it is, begin with: condition"
}

// An `agree` that goes on like this would count as an acceptance that the voice didn't mean.
const conditional_openings: List<Text> = [
  "if", "only if", "but only", "unless", "provided", "as long as",
]

pub fn Move.words(self) -> Str? {
  match self {
    :say(words) | :propose(words) | :reword(_, words) => words
    :respond(response) => response.words()
    :revisit(_) => none
  }
}

pub fn parse(line: Str) -> Move {
  words.refuse_control_characters(line)
  (verb, rest) = split_first_word(line)
  match verb.lower_ascii().trim_end_chars(ascii_set(":,.!")) {
    "agree" => :respond(:agree(agreement_words(rest)))
    "object" => :respond(:object(words.from_typed(rest)))
    "condition" => :respond(:condition(words.from_typed(rest)))
    "pass" => without_words(:respond(:pass), rest)
    "stand" => without_words(:respond(:stand), rest)
    "withdraw" => without_words(:respond(:withdraw), rest)
    "say" => :say(words.from_typed(rest))
    "propose" => :propose(words.from_typed(rest))
    "reword" => {
      (number, wording) = split_first_word(rest)
      :reword(proposal_number(number) else fail Problem.needs_number, words.from_typed(wording))
    }
    "revisit" => {
      (number, extra) = split_first_word(rest)
      without_words(:revisit(proposal_number(number) else fail Problem.needs_number), extra)
    }
    else => fail Problem.unknown_verb
  }
}

// The ruling that the line begins with, whatever follows it.
pub fn named_ruling(line: Str) -> Ruling? {
  (command, _) = split_first_word(line)
  Ruling.from_name((try command.strip_prefix("/")).lower_ascii())
}

// The number in a line such as "/decide 1".
pub fn ruled_proposal(line: Str) -> ProposalNumber {
  words.refuse_control_characters(line)
  (_, rest) = split_first_word(line)
  (number, extra) = split_first_word(rest)
  proposal = proposal_number(number) else fail Problem.ruling_needs_number
  if not extra.is_empty() { fail Problem.extra_words }
  proposal
}

pub fn is_join(line: Str) -> Bool {
  (command, _) = split_first_word(line)
  command.lower_ascii() == "/join"
}

// The name in a line such as "/join Afraid". As in the setup, a command is never a name.
pub fn joining_name(line: Str) -> Words {
  words.refuse_control_characters(line)
  (_, rest) = split_first_word(line)
  name = unicode.trim(rest)
  if names.is_invisible(name) or name.starts_with("/") { fail Problem.needs_name }
  words.from_typed(name)
}

fn split_first_word(line: Str) -> (Str, Str) {
  unicode.split_prefix_where(unicode.trim(line), c => not c.is_space())
}

fn agreement_words(rest: Str) -> Words? {
  if rest.is_empty() { return none }
  comment = words.from_typed(rest)
  if sounds_conditional(comment) { fail Problem.conditional_agreement }
  comment
}

// Only the letters are compared, so that "(if" and "If," count and "iffy" doesn't.
fn sounds_conditional(comment: Str) -> Bool {
  runs =
    unicode.split_where(comment, c => not unicode.is_letter(c)).filter(run => not run.is_empty())
  plain = "{runs.join(" ").lower_ascii()} "
  conditional_openings.any(opening => plain.starts_with("{opening} "))
}

fn without_words(take move: Move, rest: Str) -> Move {
  if not rest.is_empty() { fail Problem.extra_words }
  move
}

fn proposal_number(word: Str) -> ProposalNumber? {
  ProposalNumber.of(try word.trim_suffix(":").to_int())
}
