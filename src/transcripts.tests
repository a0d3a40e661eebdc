import server/scenarios { CommandResult, run_command, write_file }
import ./main { output_for, with_tool }

// Whole sessions, in the owner's wording. NAME.in is what's typed, and NAME.out is what's printed.
const case_files = embed "../test/cases/"

fn case_file(name: Str) -> Text {
  (_, contents) = case_files.first_where(((file, _)) => file == name) else panic("no {name}")
  contents.utf8() else panic("{name} isn't text")
}

test "sessions that decide and set aside print just what the owner asked for" with scenarios {
  name = each("drop-and-decide", "last-word", "refusals", "lapses", "bring-back")
  with_tool(() => expect output_for(case_file("{name}.in")) == case_file("{name}.out"))
}

test "a journal from before there were rulings opens, and keeps those that are added"
    with scenarios {
  with_tool(() => {
    write_file("move.json", case_file("old-journal.json"))
    for name in ["old-journal-1", "old-journal-2"] {
      expect run_command("move.json", input: case_file("{name}.in"))
        == CommandResult { exit_code: 0, stdout: case_file("{name}.out") }
    }

    expect run_command("move.json --script")
      == CommandResult { exit_code: 0, stdout: case_file("old-journal-3.out") }
  })
}

test "sessions in which a voice joins print just what the owner asked for" with scenarios {
  name = each("join-floor", "join-proposal", "join-openings", "join-refusals")
  with_tool(() => expect output_for(case_file("{name}.in")) == case_file("{name}.out"))
}

test "an old journal takes a new voice, and has it when it's picked up again" with scenarios {
  with_tool(() => {
    write_file("move.json", case_file("join-old-journal.json"))
    for name in ["join-old-journal-1", "join-old-journal-2"] {
      expect run_command("move.json", input: case_file("{name}.in"))
        == CommandResult { exit_code: 0, stdout: case_file("{name}.out") }
    }

    expect run_command("move.json --script")
      == CommandResult { exit_code: 0, stdout: case_file("join-old-journal-3.out") }
  })
}

test "an answer that was withdrawn isn't replayed, and its voice is asked again" with scenarios {
  name = each("withdrawn-answer", "withdrawn-target")
  with_tool(() => expect output_for(case_file("{name}.in")) == case_file("{name}.out"))
}

// Its voices are Işık, IŞIK and ışık.
test "an objection in an old journal waits again if its answer was withdrawn" with scenarios {
  with_tool(() => {
    write_file("move.json", case_file("withdrawn-old-journal.json"))
    expect run_command("move.json", input: case_file("withdrawn-old-journal-1.in"))
      == CommandResult { exit_code: 0, stdout: case_file("withdrawn-old-journal-1.out") }
    expect run_command("move.json --script")
      == CommandResult { exit_code: 0, stdout: case_file("withdrawn-old-journal-2.out") }
  })
}

test "a second objection to a wording leaves the first one standing" with scenarios {
  with_tool(() => {
    expect output_for(case_file("second-objection.in")) == case_file("second-objection.out")
  })
}

test "an objector hears an answer that came after an edit" with scenarios {
  with_tool(() => {
    expect output_for(case_file("answer-after-edit.in")) == case_file("answer-after-edit.out")
  })
}

test "a name that looks like a taken one is refused, and so is an invisible one" with scenarios {
  with_tool(() => {
    expect output_for(case_file("look-alike-names.in")) == case_file("look-alike-names.out")
  })
}
