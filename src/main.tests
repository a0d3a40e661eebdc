// These tests run the real main on a simulated machine.
import random
import server/scenarios {
  CommandResult, becomes_true, check_all_or_nothing, main_host, read_file, run_command,
  start_command, write_file,
}

fn with_tool(scene: fn()) { scenarios.run(main, autostart: false, scene) }

const setup: Str = "Should I move?\nCautious\nRestless\n\n"
const openings: Str = "Stay.\nGo.\n"

fn output_for(input: [u8]) -> Text {
  result = run_command("", input: input)
  expect result.exit_code == 0 and result.stderr == ""
  result.stdout
}

test "each question is printed before its answer is read" with scenarios {
  with_tool(() => {
    process = start_command("")
    for (question, answer) in [
      ("What are you torn about?\n", "Should I move?\n"),
      ("when they're all here.\n", "Cautious\nRestless\n\n"),
      ("Cautious, where do you stand? Write a line in your own words.\n", "Stay.\n"),
      ("Restless, where do you stand? Write a line in your own words.\n", "Go.\n"),
      ("condition WORDS or pass)\n", "/end\n"),
    ] {
      expect becomes_true(1s, () => process.stdout().ends_with(question))
      process.type_text(answer)
    }

    expect process.wait_for_exit(1s) == 0
  })
}

test "a mistake in the setup is explained, and asked again" with scenarios {
  with_tool(() => {
    output = output_for("\nGo?\nCautious\n\n cautious\n/status\nA\u{1b}[D\nRestless\n\n")
    expect output.lines()[6..10] == [
      "A choir needs at least two voices.",
      "There's already a voice with that name.",
      "First name the decision and the voices, or /end to leave.",
      "That line has a control character in it, perhaps from an arrow key.",
    ]
    expect output.contains("A CHOIR OF ONE\nGo?\nVoices: Cautious, Restless\n")
  })
}

test "leaving during the setup prints no script" with scenarios {
  with_tool(() => {
    for input in ["", "/end\n", "Go?\nCautious\n"] {
      expect not output_for(input).contains("A CHOIR OF ONE")
    }
  })
}

test "commands and lines that can't be used are never recorded" with scenarios {
  with_tool(() => {
    noise = concat(["/help\n/status\n/script\n/quit\n\nyes\nstand\nrevisit 1\n", [0xff, '\n']])
    output = output_for(concat([setup, openings, noise]))
    expect output.count("Nothing was recorded.") == 4
    expect output.contains("That line isn't UTF-8 text.\n")
    expect output.contains(
      "The commands are /help, /status, /script, /decide N, /drop N, /join NAME and /end.\n"
    )
    expect not output.contains("[3]")
  })
}

test "a whole session is told of its agreement, and ends by itself" with scenarios {
  with_tool(() => {
    output = output_for(
      "{setup}{openings}propose Visit.\nagree (if we save)\nobject\nagree\nagree\n/status\nagree\nagree\npass\npass\nsay Late.\n"
    )
    expect output.count("That sounds like a condition.") == 1
    expect output.count("That needs some words. Nothing was recorded.") == 1
    (before, some(after)) =
      output.cut_text("Proposal 1 is agreed") else panic("it wasn't announced")
    expect before.contains("Restless, these are your words.") and not after.contains("is agreed")
    expect after.count("  | Visit.\n  Every voice can live with it.\n") == 2
    expect after.contains("Every voice has been heard, and none has anything to add.\n")
    expect not output.contains("It stops here") and not output.contains("Late.")
  })
}

test "a yes is never reported without the words that came with it" with scenarios {
  with_tool(() => {
    output = output_for("{setup}{openings}propose Go in May.\nagree once we've saved\nagree\n")
    expect output.contains(
      "    | once we've saved\n  Restless hasn't decided.\nRestless, these are your words."
    )
    expect output.ends_with("""
      AGREED

      [3] Restless puts forward proposal 1:
        | Go in May.
        Every voice can live with it.
        [4] Cautious agrees with proposal 1 [3]:
          | once we've saved

      REMAINING DISAGREEMENTS

      Nothing.

      """)
  })
}

test "an opening is kept whole, even if it reads like a move" with scenarios {
  with_tool(() => {
    output = output_for("{setup}\npass\nsay no\n")
    expect output.count("That needs some words.") == 1
    expect output.contains("[1] Cautious says:\n  | pass\n\n[2] Restless says:\n  | say no\n")
  })
}

test "/help at an opening says that it takes no move, before it offers any" with scenarios {
  with_tool(() => {
    (before, some(_)) = output_for("{setup}/help\n").cut_text("  pass ") else panic("no help")
    expect before.contains("An opening takes no move")
  })
}

test "/script shows the conversation so far, and the session goes on" with scenarios {
  with_tool(() => {
    output = output_for("{setup}Stay.\n/script\nGo.\n")
    expect output.count("THE CONVERSATION\n\n[1] Cautious says:\n  | Stay.\n") == 2
    expect output.count("[2] Restless says:\n  | Go.\n") == 1
  })
}

test "a ruling is a command even in the setup and at an opening, and /help covers both"
    with scenarios {
  with_tool(() => {
    output = output_for("/decide 1\n{setup}/drop 1\n/help\n{openings}")
    expect output.count("First name the decision and the voices") == 1
    expect output.count("There's no proposal with that number. Nothing was recorded.") == 1
    expect output.contains("\n  /decide N  ") and output.contains("\n  /drop N  ")
    expect output.contains("Should I move?\nVoices")
      and output.contains("[1] Cautious says:\n  | Stay.")
  })
}

test "/join is a command even in the setup, and /help covers it" with scenarios {
  with_tool(() => {
    output = output_for("/join Afraid\nGo?\nCautious\n/join Afraid\n/join\nRestless\n\n/help\n")
    expect output.count("First name the decision and the voices, or /end to leave.\n") == 3
    expect output.contains("\n  /join NAME  ")
    expect output.contains("Go?\nVoices: Cautious, Restless\n")
  })
}

test "a piped line is kept, even at a size that's refused from a terminal" with scenarios {
  line = each("x".repeat(3001), "x".repeat(4095), "Still no. ".repeat(500) + "I will not go.")
  with_tool(() => expect output_for("{setup}{line}\n").count("  | {line}\n") == 1)
}

test "lines may end with CR LF" with scenarios {
  with_tool(() => {
    input = "{setup}{openings}object No.\nagree\n"
    expect output_for(input.replace("\n", "\r\n")) == output_for(input)
  })
}

test "ending on an unanswered objection takes a second /end" with scenarios {
  with_tool(() => {
    warning = "Restless is still waiting for an answer."
    answered = output_for("{setup}{openings}object No.\n/end\nagree\n/end\nstand\n")
    expect answered.count(warning) == 1
      and answered.contains("[4] Cautious agrees with Restless [3].")

    ended = output_for("{setup}{openings}object No.\n/end\n/end\nagree\n")
    expect ended.count(warning) == 1
      and ended.ends_with("    | No.\n    Nobody has answered this.\n")
  })
}

test "a reader that goes away ends the tool with 141" with scenarios {
  with_tool(() => {
    process = start_command("")
    process.close_output()
    process.type_text(setup)
    expect process.wait_for_exit(1m) == 141
  })
}

test "an unknown option is refused" with scenarios {
  with_tool(() => expect run_command("--sing").exit_code == 2)
}

fn saved_script() -> Text { run_command("j --script").stdout }

test "a session that's put down after every line ends as one that wasn't" with scenarios {
  with_tool(() => {
    lines = [
      "Stay.",
      "Go.",
      "propose \"Gö\" \\ now",
      "condition Save.",
      "pass",
      "stand",
      "agree Yes.",
      "agree",
      "agree",
      "revisit 1",
      "object No.",
      "pass",
      "withdraw",
    ]
    _ = run_command("j", input: setup)
    for line in lines {
      expect run_command("j", input: line).stdout.starts_with("Picking up where you left off")
    }

    expect saved_script().contains("[13] ")
    expect output_for("{setup}{lines.join("\n")}").ends_with(saved_script())
  })
}

test "a ruling is saved whole or not at all, and isn't announced unless it was" with scenarios {
  with_tool(() => {
    _ = run_command("j", input: "{setup}{openings}propose Visit.\nagree\npass\n")
    check_all_or_nothing("j", input: "/decide 1\n", reads: ["j --script"])

    process = start_command("j")
    expect becomes_true(1s, () => process.stdout().contains("condition WORDS or pass)"))
    main_host().edit_disk(disk => { disk.free_bytes = 0 })
    process.type_text("/drop 1\n")
    expect process.wait_for_exit(1m) == 1
    expect not process.stdout().contains("Proposal 1 is set aside")
    expect process.stdout().contains("(You set aside proposal 1 [3].)")
    expect not saved_script().contains("You set aside")
  })
}

test "an arrival is saved whole or not at all, and isn't announced unless it was" with scenarios {
  with_tool(() => {
    _ = run_command("j", input: "{setup}{openings}")
    check_all_or_nothing("j", input: "/join Afraid\n", reads: ["j --script"])

    process = start_command("j")
    expect becomes_true(1s, () => process.stdout().contains("/script shows it all so far.\n\n"))
    main_host().edit_disk(disk => { disk.free_bytes = 0 })
    process.type_text("/join Tired\n")
    expect process.wait_for_exit(1m) == 1
    expect not process.stdout().contains("has joined")
    expect process.stdout().contains("(You bring in Tired.)")
    expect not saved_script().contains("Tired")
  })
}

test "an arrival is told with each decision that it ends, and the journal still opens"
    with scenarios {
  with_tool(() => {
    decisions = "propose Go.\nagree\nagree\npropose Wait.\npass\npass\n/decide 2\n/decide 1\n"
    _ = run_command("j", input: "{setup}{openings}{decisions}")
    expect run_command("j", input: "/join Afraid\n").stdout.contains("""

      Afraid has joined.
      Your decision on proposal 1 has lapsed.
      Your decision on proposal 2 has lapsed.

      Afraid, where do you stand?
      """)
    expect saved_script().contains("[10] (You decide on proposal 1 [3].)")
    expect not saved_script().contains("DECIDED")

    _ = run_command("j", input: "Help.\npass\n/decide 1\n")
    expect saved_script().contains("  | Go.\n  It isn't agreed: there's no yes from Afraid.\n")
  })
}

test "a line is saved before the next question is asked" with scenarios {
  with_tool(() => {
    process = start_command("j")
    process.type_text("{setup}Stay.\n")
    expect becomes_true(1s, () => process.stdout().contains("Restless, where do you stand?"))
    process.signal(:kill)
    expect saved_script().contains("  | Stay.\n")
  })
}

test "whatever fails during a save, the journal is the old one or the new one" with scenarios {
  with_tool(() => {
    _ = run_command("j", input: "{setup}Stay.\n")
    check_all_or_nothing("j", input: "Go.\n", reads: ["j --script"])
  })
}

test "of two sessions at once, one is saved and the other gets its words back" with scenarios {
  with_tool(() => {
    _ = run_command("j", input: setup)
    sessions = [(start_command("j"), "  | First.\n"), (start_command("j"), "  | Second.\n")]
    for (process, _) in sessions {
      expect becomes_true(1s, () => process.stdout().contains("where do you stand?"))
    }

    for (process, shown) in sessions {
      process.type_text(shown.trim_prefix("  | "))
      process.close_input()
    }

    expect sessions.map(((process, _)) => process.wait_for_exit(1m) else -1).sorted() == [0, 1]
    for (process, shown) in sessions {
      expect process.stdout().contains(shown)
      expect saved_script().contains(shown) == (process.exit_code() == 0)
      expect process.stderr().contains("changed by something else") == (process.exit_code() == 1)
    }
  })
}

test "if the very first save fails, the decision and the voices are given back" with scenarios {
  with_tool(() => {
    result = run_command("missing/j", input: "{setup}{openings}")
    expect result.exit_code == 1
      and result.stderr == "choir: \"missing/j\": no such file or folder\n"
    expect result.stdout.contains("A CHOIR OF ONE\nShould I move?\nVoices: Cautious, Restless\n")
    expect not result.stdout.contains("where do you stand?")
  })
}

test "a journal that's begun elsewhere during the setup isn't written over" with scenarios {
  with_tool(() => {
    slow = start_command("j")
    expect becomes_true(1s, () => slow.stdout().contains("What are you torn about?"))
    _ = run_command("j", input: "{setup}{openings}")
    kept = read_file("j")

    slow.type_text("Should I quit?\nBold\nTired\n\n")
    expect slow.wait_for_exit(1m) == 1
    expect slow.stdout().contains("A CHOIR OF ONE\nShould I quit?\nVoices: Bold, Tired\n")
    expect read_file("j") == kept
  })
}

test "an agreement that couldn't be saved isn't announced" with scenarios {
  with_tool(() => {
    process = start_command("j")
    process.type_text("{setup}{openings}propose Visit.\nagree\n")
    expect becomes_true(1s, () => process.stdout().contains("these are your words"))

    main_host().edit_disk(disk => { disk.free_bytes = 0 })
    process.type_text("agree\n")
    expect process.wait_for_exit(1m) == 1
    expect not process.stdout().contains("Proposal 1 is agreed")
  })
}

test "a journal that's deleted during a session isn't brought back" with scenarios {
  with_tool(() => {
    process = start_command("j")
    process.type_text(setup)
    expect becomes_true(1s, () => process.stdout().contains("where do you stand?"))

    main_host()
      .edit_disk(disk => disk.files.retain((path, _) => path != "j" and not path.ends_with("/j")))
    process.type_text("Stay.\n")
    expect process.wait_for_exit(1m) == 1
    expect process.stdout().contains("  | Stay.\n") and read_file("j") is none
  })
}

test "if the disk fills up, the line that wasn't saved is given back" with scenarios {
  with_tool(() => {
    process = start_command("j")
    process.type_text("{setup}Stay.\n")
    expect becomes_true(1s, () => process.stdout().contains("Restless, where do you stand?"))
    kept = read_file("j")

    main_host().edit_disk(disk => { disk.free_bytes = 0 })
    process.type_text("Go.\n")
    expect process.wait_for_exit(1m) == 1
    expect process.stdout()
      .contains("[1] Cautious says:\n  | Stay.\n\n[2] Restless says:\n  | Go.\n")
    expect read_file("j") == kept
  })
}

test "a file that isn't a sound journal is left alone" with scenarios {
  with_tool(() => {
    _ = run_command("j", input: "{setup}{openings}/join Afraid\n")
    sound = read_file("j") else panic("the journal was saved")
    for damaged in [
      "",
      "My diary",
      sound[..sound.size / 2],
      sound.replace(`"voice": 1`, `"voice": 2`),  // Afraid hadn't joined yet.
      sound.replace(`"voice": 1`, `"voice": 3`),
      sound.replace(`"voice": 1,`, ""),
      sound.replace("Stay.", `\u001b[2J`),
      sound.replace("Restless", "CAUTIOUS"),
      sound.replace("Afraid", "restless"),
      sound.replace(`"question"`, `"note": "Saving would erase this.", "question"`),
    ] {
      write_file("j", damaged)
      expect run_command("j", input: setup) == CommandResult {
        exit_code: 1,
        stderr: "choir: the file isn't a journal, or is damaged, so it was left alone\n",
      }

      expect read_file("j") == damaged
    }
  })
}

test "--script needs a journal" with scenarios {
  with_tool(() => {
    expect run_command("--script").exit_code == 2
    expect run_command("j --script")
      == CommandResult { exit_code: 1, stderr: "choir: \"j\": no such file or folder\n" }
  })
}

// Whole sessions, in the owner's wording. NAME.in is what's typed, and NAME.out is what's printed.
const case_files = embed "../test/cases/"

fn case_file(name: Str) -> Text {
  (_, contents) = case_files.first_where(((file, _)) => file == name) else panic("no {name}")
  contents.utf8() else panic("{name} isn't text")
}

test "sessions that decide and set aside print just what the owner asked for" with scenarios {
  name = each("drop-and-decide", "last-word", "refusals", "lapses", "bring-back")
  with_tool(() => expect output_for(case_file("{name}.in")) == case_file("{name}.out"))
}

test "a journal from before there were rulings opens, and keeps those that are added"
    with scenarios {
  with_tool(() => {
    write_file("move.json", case_file("old-journal.json"))
    for name in ["old-journal-1", "old-journal-2"] {
      expect run_command("move.json", input: case_file("{name}.in"))
        == CommandResult { exit_code: 0, stdout: case_file("{name}.out") }
    }

    expect run_command("move.json --script")
      == CommandResult { exit_code: 0, stdout: case_file("old-journal-3.out") }
  })
}

test "sessions in which a voice joins print just what the owner asked for" with scenarios {
  name = each("join-floor", "join-proposal", "join-openings", "join-refusals")
  with_tool(() => expect output_for(case_file("{name}.in")) == case_file("{name}.out"))
}

test "an old journal takes a new voice, and has it when it's picked up again" with scenarios {
  with_tool(() => {
    write_file("move.json", case_file("join-old-journal.json"))
    for name in ["join-old-journal-1", "join-old-journal-2"] {
      expect run_command("move.json", input: case_file("{name}.in"))
        == CommandResult { exit_code: 0, stdout: case_file("{name}.out") }
    }

    expect run_command("move.json --script")
      == CommandResult { exit_code: 0, stdout: case_file("join-old-journal-3.out") }
  })
}

test "an answer that was withdrawn isn't replayed, and its voice is asked again" with scenarios {
  name = each("withdrawn-answer", "withdrawn-target")
  with_tool(() => expect output_for(case_file("{name}.in")) == case_file("{name}.out"))
}

// Its voices are Işık, IŞIK and ışık.
test "an objection in an old journal waits again if its answer was withdrawn" with scenarios {
  with_tool(() => {
    write_file("move.json", case_file("withdrawn-old-journal.json"))
    expect run_command("move.json", input: case_file("withdrawn-old-journal-1.in"))
      == CommandResult { exit_code: 0, stdout: case_file("withdrawn-old-journal-1.out") }
    expect run_command("move.json --script")
      == CommandResult { exit_code: 0, stdout: case_file("withdrawn-old-journal-2.out") }
  })
}

test "a second objection to a wording leaves the first one standing" with scenarios {
  with_tool(() => {
    expect output_for(case_file("second-objection.in")) == case_file("second-objection.out")
  })
}

test "an objector hears an answer that came after an edit" with scenarios {
  with_tool(() => {
    expect output_for(case_file("answer-after-edit.in")) == case_file("answer-after-edit.out")
  })
}

test "a name that looks like a taken one is refused, and so is an invisible one" with scenarios {
  with_tool(() => {
    expect output_for(case_file("look-alike-names.in")) == case_file("look-alike-names.out")
  })
}

// Each row has ways to type one part of a name. No two rows are the same part.
const name_parts: List<List<Text>> = [
  ["a", "A"],
  ["e", "E"],
  ["é", "É", "e\u{301}", "E\u{34f}\u{301}"],
  ["ė", "Ė", "e\u{307}"],
  ["i", "I", "ı", "İ", "I\u{307}", "I\u{200b}\u{307}"],
  ["í", "Í", "ı\u{301}", "İ\u{301}"],
  ["ị", "Ị", "ı\u{323}", "İ\u{323}", "I\u{323}\u{307}"],
  ["ş", "Ş", "s\u{327}"],
  ["ο", "Ο"],
  ["ό", "Ό"],
  ["2"],
  ["²"],
  ["--"],
  ["- -", "-\u{a0}-", "-\t \u{3000}-", "- \u{200b} -"],
]

const invisibles: List<Text> = [
  "\u{ad}",
  "\u{200b}",
  "\u{200d}",
  "\u{200f}",
  "\u{3164}",
  "\u{fe0f}",
  "\u{feff}",
  "\u{e0041}",
]

fn any_of(edit rng: random.Rng, ways: [Text]) -> Text { ways[rng.below(ways.size)] }

// One way to type the name that has these parts.
fn spelling(edit rng: random.Rng, parts: [Int]) -> Text {
  var typed = any_of(edit rng, invisibles) + " " + any_of(edit rng, invisibles)
  if not parts.is_empty() and rng.below(2) == 0 { typed = "" }
  for part in parts {
    typed += any_of(edit rng, name_parts[part])
    if rng.below(3) == 0 { typed += any_of(edit rng, invisibles) }
  }

  if rng.below(3) == 0 { typed += "\u{2003}" + any_of(edit rng, invisibles) }
  typed
}

test "a name is kept as it was typed, unless it's invisible or spells one that's taken" (seed: u32)
    with scenarios {
  var rng = random.new(seed), taken = List<List<Int>>(), kept: List<Text> = ["Bold", "Tired"]
  var typed = List<Text>(), invisible_count = 0, taken_count = 0
  for _ in 0..30 {
    parts = List.filled_by(rng.below(3), _ => rng.below(name_parts.size))
    name = spelling(edit rng, parts)
    typed.push(name)
    if parts.is_empty() {
      invisible_count += 1
    } else if taken.has(parts) {
      taken_count += 1
    } else {
      taken.push(parts)
      kept.push(name)
    }
  }

  joining = rng.below(typed.size + 1)
  lines = typed[..joining].map(name => "{name}\n").join("")
    + "\n"
    + typed[joining..].map(name => "/join {name}\n").join("")
  with_tool(() => {
    output = run_command("j", input: "Go?\nBold\nTired\n{lines}").stdout
    expect saved_script().contains("\nVoices: {kept.join(", ")}\n")
    expect output.count("There's already a voice with that name.") == taken_count
    expect output.count("That needs some words.") + output.count("Give the voice's name")
      == invisible_count
  })
}
