// Reads a line that begins with a slash. That's the writer speaking to the journal, and is never a
// voice's line.
import unicode
import ./journal { ProposalNumber, Ruling }
import ./moves
import ./names
import ./words { Words }

// Only a ruling or an arrival is recorded.
pub type Command = help | status | script | end | rule(Ruling, ProposalNumber) | join(Words)

pub table Problem | message: Str {
  unknown         | "The commands are /help, /status, /script, /decide N, /drop N, /join NAME and /end."
  needs_number    | "Give the proposal's number, as in /decide 1 or /drop 1."
  needs_name      | "Give the voice's name, as in /join Afraid."
}

// Returns none if the line doesn't begin with a slash.
pub fn parse(line: Str) -> Command? {
  (first, rest) = words.split_first(line)
  match (try first.strip_prefix("/")).lower_ascii() {
    "help" if rest.is_empty() => :help
    "status" if rest.is_empty() => :status
    "script" if rest.is_empty() => :script
    "end" if rest.is_empty() => :end
    "decide" => :rule(:decide, ruled_proposal(line, rest))
    "drop" => :rule(:drop, ruled_proposal(line, rest))
    "join" => :join(joining_name(line, rest))
    else => fail Problem.unknown
  }
}

fn ruled_proposal(line: Str, rest: Str) -> ProposalNumber {
  words.refuse_control_characters(line)
  (number, extra) = words.split_first(rest)
  proposal = moves.proposal_number(number) else fail Problem.needs_number
  if not extra.is_empty() { fail moves.Problem.extra_words }
  proposal
}

// As in the setup, a command is never a name.
fn joining_name(line: Str, rest: Str) -> Words {
  words.refuse_control_characters(line)
  name = unicode.trim(rest)
  if names.is_invisible(name) or name.starts_with("/") { fail Problem.needs_name }
  words.from_typed(name)
}
