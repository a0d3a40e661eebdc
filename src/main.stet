import cli
import io
import system
import ./journal { Journal }
import ./script
import ./session { Session }
import ./storage { JournalFile }
import ./terminal

// A journal that lets your inner voices hear each other out. It's kept in FILE, and picks up where
// it left off. With no FILE, nothing is saved. Type /help during a session.
data Options {
  file: cli.File?,
  script: Bool,  // print FILE's script, without holding a session
} where not script or file is not none, "--script needs a FILE"

Options is cli.Cli { file as "FILE" }

fn print_script(path: Path) {
  journal = JournalFile.open(path).journal() else fail io.error(path, :missing)
  terminal.show(script.text(journal))
}

fn hold_session(take file: JournalFile?) {
  var reader = io.stdin()
  var session = Session(resume_or_begin(edit reader, file) else return)

  terminal.converse(edit reader, edit session, journal => save(edit file, journal)) catch e {
    // The script may now be the only copy of what was written last.
    terminal.show(
      "\nThe session can't go on. Here is all that you wrote.\n\n{script.text(session.journal)}"
    )
    fail e
  }

  terminal.show("\n{script.text(session.journal)}")
}

fn resume_or_begin(edit reader: io.Reader, file: JournalFile?) -> Journal? {
  if file is none {
    terminal.show("This session won't be saved. To keep a journal, run: choir FILE\n\n")
  }

  if file is some(kept) and kept.journal() is some(journal) {
    terminal.show("Picking up where you left off: {journal.question}\n/script shows it all so far.")
    return journal
  }

  terminal.begin(edit reader)
}

fn save(edit file: JournalFile?, journal: Journal) {
  if edit file is some(kept) { kept.save(journal) }
}

fn run(options: Options) {
  named = options.file else return hold_session(none)
  if options.script {
    print_script(named.path())
  } else {
    hold_session(JournalFile.open(named.path()))
  }
}

fn main() -> u8 {
  options = cli.read<Options>("choir") catch e { return cli.report(e) }
  run(options) catch e {
    return match e {
      io.Error(error) => io.report(1, "choir: {error}")
      storage.Problem(problem) => io.report(1, "choir: {system.unquoted_line(problem.message)}")
    }
  }

  0
}
