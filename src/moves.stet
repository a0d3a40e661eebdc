// Reads what the writer types as a voice. The first word says what kind of move it is, so the
// journal never has to guess at what the rest means.
import unicode
import ./journal { ProposalNumber, Response }
import ./words { Words }

pub type Move =
  | respond(Response)  // To whichever line the journal is asking about.
  | say(Words)
  | propose(Words)
  | reword(proposal: ProposalNumber, words: Words)
  | revisit(ProposalNumber)

pub table Problem       | message: Str {
  unknown_verb          | "Begin with a word that says what this voice is doing."
  needs_number          | "Give the proposal's number, as in: reword 1 Go in June, or: revisit 1"
  extra_words           | "That move takes no words, and they'd be lost."
  conditional_agreement | "That sounds like a condition. If it is, begin with: condition"
}

// An `agree` that goes on like this would count as an acceptance that the voice didn't mean.
const conditional_openings: List<Text> = [
  "if", "only if", "but only", "unless", "provided", "as long as",
]

pub fn parse(line: Str) -> Move {
  words.refuse_control_characters(line)
  (verb, rest) = words.split_first(line)
  match verb.lower_ascii().trim_end_chars(ascii_set(":,.!")) {
    "agree" => :respond(:agree(agreement_words(rest)))
    "object" => :respond(:object(words.from_typed(rest)))
    "condition" => :respond(:condition(words.from_typed(rest)))
    "pass" => without_words(:respond(:pass), rest)
    "stand" => without_words(:respond(:stand), rest)
    "withdraw" => without_words(:respond(:withdraw), rest)
    "say" => :say(words.from_typed(rest))
    "propose" => :propose(words.from_typed(rest))
    "reword" => {
      (number, wording) = words.split_first(rest)
      :reword(proposal_number(number) else fail Problem.needs_number, words.from_typed(wording))
    }
    "revisit" => {
      (number, extra) = words.split_first(rest)
      without_words(:revisit(proposal_number(number) else fail Problem.needs_number), extra)
    }
    else => fail Problem.unknown_verb
  }
}

fn agreement_words(rest: Str) -> Words? {
  if rest.is_empty() { return none }
  comment = words.from_typed(rest)
  if sounds_conditional(comment) { fail Problem.conditional_agreement }
  comment
}

// Only the letters are compared, so that "(if" and "If," count and "iffy" doesn't.
fn sounds_conditional(comment: Str) -> Bool {
  runs =
    unicode.split_where(comment, c => not unicode.is_letter(c)).filter(run => not run.is_empty())
  plain = "{runs.join(" ").lower_ascii()} "
  conditional_openings.any(opening => plain.starts_with("{opening} "))
}

fn without_words(take move: Move, rest: Str) -> Move {
  if not rest.is_empty() { fail Problem.extra_words }
  move
}

pub fn proposal_number(word: Str) -> ProposalNumber? {
  ProposalNumber.of(try word.trim_suffix(":").to_int())
}
