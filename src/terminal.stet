// Holds the conversation on standard input and output, a whole line at a time.
import io
import ./agenda { Turn }
import ./commands { Command }
import ./journal { Journal }
import ./moves { Move }
import ./names
import ./prompts
import ./script
import ./session as sessions { Session }
import ./words { Words }

type Input =
  | text(Text)
  | command(Command)
  | mistyped_command(reason: Text)  // Its name is right, but the rest of its line isn't.
  | closed

// A Linux terminal echoes all of a long line, but keeps only 4,095 bytes. This limit is well below
// that, so that a line that was cut is still over it after some editing.
const max_terminal_line_bytes = 3000

pub fn show(lines: Str) {
  for line in lines.lines() { Console.print(line) }
}

// Asks again until there's a line that can be used.
fn read_input(edit reader: io.Reader) -> Input {
  loop {
    bytes = reader.read_line() else return :closed
    if bytes.size > max_terminal_line_bytes and Terminal.is_terminal(:input) {
      show("That line is so long that the terminal may have cut it short. Try a shorter one.")
      continue
    }

    line = bytes.utf8() else {
      show("That line isn't UTF-8 text.")
      continue
    }

    command = commands.parse(line) catch problem {
      reason: Text = match problem {
        commands.Problem(:unknown) => {
          show(commands.Problem.unknown.message)
          continue
        }
        commands.Problem(p) => p.message
        moves.Problem(p) => p.message
        words.Problem(p) => p.message
      }

      return :mistyped_command(reason)
    }

    return :command(command else return :text(line))
  }
}

// Asks for the decision and the voices. Returns none if the writer leaves first.
pub fn begin(edit reader: io.Reader) -> Journal? {
  show("What are you torn about?")
  var question = try read_plain_line(edit reader)
  while question.is_empty() { question = try read_plain_line(edit reader) }

  show("\nWho in you has a say? Name a voice on each line, such as Cautious or Restless.")
  show("Leave a line empty when they're all here.")
  var voices = List<Words>()
  loop {
    name = try read_plain_line(edit reader)
    if name.is_empty() {
      return Journal(question, copy voices) catch problem {
        show(problem.message)
        continue
      }
    } else if names.is_invisible(name) {
      show(words.Problem.blank.message)
    } else if names.is_taken(voices, name) {
      show(journal.Problem.name_is_taken.message)
    } else {
      voices.push(name)
    }
  }
}

// Returns words, or an empty text for a blank line, or none if the writer leaves.
fn read_plain_line(edit reader: io.Reader) -> Text? {
  loop {
    match read_input(edit reader) {
      :closed | :command(:end) => return none
      :command(_) | :mistyped_command(_) =>
        show("First name the decision and the voices, or /end to leave.")
      :text(line) => return words.from_typed(line) catch problem {
        if problem is :blank { return "" }
        show(problem.message)
        continue
      }
    }
  }
}

// Goes on until the decision has been heard, or the writer ends the session. Each entry is saved
// before anything more is said.
pub fn converse<E>(
  edit reader: io.Reader,
  edit session: Session,
  save: fn(Journal) fails E | io.Error,
) {
  // A resumed journal is saved too. That finishes a save whose sync failed last time, and finds a
  // file that can't be written before any voice has spoken.
  save(session.journal)
  while session.turn() is some(turn) {
    show("\n{prompts.for_turn(session.journal, turn)}")
    size_before = session.journal.entries.size
    if not take_turn(edit reader, edit session, turn) { return }
    if session.journal.entries.size > size_before {
      save(session.journal)
      news = prompts.news(session.journal)
      if not news.is_empty() { show("\n{news.join("\n")}") }
    }
  }

  show("\nEvery voice has been heard, and none has anything to add.")
}

// Returns false if the writer ends the session.
fn take_turn(edit reader: io.Reader, edit session: Session, turn: Turn) -> Bool {
  var was_warned = false
  loop {
    input = read_input(edit reader)
    {
      match input {
        :closed => return false
        :command(:end) => {
          if was_warned { return false }
          show(prompts.warning_before_end(session.journal) else return false)
          was_warned = true
          continue
        }
        :command(:help) => show("\n{prompts.help}")
        :command(:status) => show("\n{script.summary(session.journal)}")
        :command(:script) => show("\n{script.text(session.journal)}")
        :command(:rule(ruling, proposal)) => session.rule(ruling, proposal)
        :command(:join(name)) => session.join(name)
        :mistyped_command(reason) => {
          refuse(reason)
          continue
        }
        :text(line) => _ = session.play(move_for(turn, line))
      }
    } catch problem {
      refuse(match problem {
        words.Problem(p) => p.message
        moves.Problem(p) => p.message
        journal.Problem(p) => p.message
        sessions.Problem(p) => p.message
        sessions.Refusal(refusal) => prompts.for_refusal(session.journal, refusal)
      })

      continue
    }

    return true
  }
}

// An opening is the whole line, even if it reads like a move.
fn move_for(turn: Turn, line: Str) -> Move {
  if turn is :opening(_) { :say(words.from_typed(line)) } else { moves.parse(line) }
}

fn refuse(reason: Str) { show("{reason} Nothing was recorded. Try again, or /help.") }
