// Whole sessions, word for word. In test/cases, NAME.in is what's typed, NAME.out is what's
// printed, and NAME.json is a journal that an earlier version saved.
import server/scenarios { CommandResult, run_command, write_file }
import ./main { output_for, with_tool }

const case_files = embed "../test/cases/"

fn case_file(name: Str) -> Text {
  (_, contents) = case_files.first_where(((file, _)) => file == name) else panic("no {name}")
  contents.utf8() else panic("{name} isn't text")
}

fn check_session(name: Str) {
  with_tool(() => expect output_for(case_file("{name}.in")) == case_file("{name}.out"))
}

// The sessions are NAME-1, NAME-2 and so on, and the number after the last has the script.
fn check_old_journal(name: Str, sessions: Int) {
  with_tool(() => {
    write_file("move.json", case_file("{name}.json"))
    for number in 1..=sessions {
      expect run_command("move.json", input: case_file("{name}-{number}.in"))
        == CommandResult { exit_code: 0, stdout: case_file("{name}-{number}.out") }
    }

    expect run_command("move.json --script")
      == CommandResult { exit_code: 0, stdout: case_file("{name}-{sessions + 1}.out") }
  })
}

test "a command waits until after the setup, however the rest of its line is typed" with scenarios {
  check_session("setup-commands")
}

test "an unknown command lists the commands, and a mistyped one says what's wrong" with scenarios {
  check_session("mistyped-commands")
}

test "a move that's refused says why, and the turn goes on" with scenarios {
  check_session("refused-moves")
}

test "a second objection to a wording doesn't replace the first" with scenarios {
  check_session("second-objection")
}

test "an objector hears an answer that came after an edit" with scenarios {
  check_session("answer-after-edit")
}

test "an answer that was withdrawn isn't replayed, and its voice is asked again" with scenarios {
  check_session(each("withdrawn-answer", "withdrawn-target"))
}

test "a proposal is decided on, or is set aside until a voice brings it back" with scenarios {
  check_session(each("drop-and-decide", "bring-back"))
}

test "a ruling that's refused says why" with scenarios { check_session("refusals") }

test "objectors get the last word on a decision" with scenarios { check_session("last-word") }

test "an objection waits again if its answer is withdrawn as a last word, even once set aside"
    with scenarios {
  check_session(each("withdrawn-last-word", "waiting-set-aside"))
}

test "a decision lapses at a condition, an edit or a setting aside" with scenarios {
  check_session("lapses")
}

test "a newcomer opens and catches up, whenever it joins" with scenarios {
  check_session(each("join-openings", "join-proposal", "join-floor"))
}

test "an arrival ends each decision, and its opening waits behind an objection" with scenarios {
  check_session("join-while-waiting")
}

test "a name that's missing, invisible, taken or like a taken one is refused" with scenarios {
  check_session(each("join-refusals", "look-alike-names"))
}

test "a journal from before there were rulings opens, and keeps those that are added"
    with scenarios {
  check_old_journal("old-journal", sessions: 2)
}

test "an old journal takes a new voice, and has it when it's picked up again" with scenarios {
  check_old_journal("join-old-journal", sessions: 2)
}

// Its voices are Işık, IŞIK and ışık.
test "an objection in an old journal waits again if its answer was withdrawn" with scenarios {
  check_old_journal("withdrawn-old-journal", sessions: 1)
}
