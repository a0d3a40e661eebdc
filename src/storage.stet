// Keeps a journal in a JSON file.
import io
import json { Json }
import system
import ./journal { Entry, Journal }
import ./words { Words }

// `voices` has only those from the setup. One that joined is named by its arrival, in `entries`.
data Saved { question: Words, voices: List<Words>, entries: List<Entry> }

Saved is Json { is_saved = true }

pub table Problem   | message: Str {
  not_a_journal     | "the file isn't a journal, or is damaged, so it was left alone"
  changed_elsewhere | "the file was changed by something else during this session"
}

// `contents` is what this session last read or wrote, and is none while there's no file.
pub type JournalFile { path: Path, contents: List<u8>? }

pub fn JournalFile.open(take path: Path) -> JournalFile {
  contents = io.read(path) catch io.Error { reason: :missing, .. } {
    return JournalFile { path, contents: none }
  }

  JournalFile { path, contents }
}

// Returns none if the journal hasn't been begun.
pub fn JournalFile.journal(self) -> Journal? {
  decode(try @contents) catch _ { fail Problem.not_a_journal }
}

// Two conversations can't be merged, so this refuses to write over what another session has saved.
pub fn JournalFile.save(edit self, journal: Journal) {
  system.private_file_modes()
  encoded = encode(journal)
  io.update(@path, found => {
    if found != @contents { fail Problem.changed_elsewhere }
    encoded
  })

  @contents = encoded
}

fn encode(journal: Journal) -> List<u8> {
  saved = Saved {
    question: journal.question,
    voices: journal.first_voices(),
    entries: journal.entries,
  }

  concat([json.pretty(json.encode(saved)), "\n"])
}

// Each entry is recorded afresh, so a file that was edited by hand meets the same checks.
fn decode(contents: [u8]) -> Journal {
  saved = json.decode_saved<Saved>(contents)
  var journal = Journal(saved.question, saved.voices)
  for entry in saved.entries { journal.record(entry) }
  journal
}
