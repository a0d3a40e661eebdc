import cli
import io
import ./script
import ./session { Session }
import ./terminal

// A journal that lets your inner voices hear each other out. Type /help during a session.
data Options {}

Options is cli.Cli

fn run() {
  var reader = io.stdin()
  var session = Session(terminal.begin(edit reader) else return)
  terminal.converse(edit reader, edit session)
  terminal.show("\n{script.text(session.journal)}")
}

fn main() -> u8 {
  _ = cli.read<Options>("choir") catch e { return cli.report(e) }
  run() catch e { return io.report(1, "choir: {e}") }
  0
}
