// Keeping a journal in a file, through restarts, other sessions and failing disks.
import server/scenarios {
  CommandResult, becomes_true, check_all_or_nothing, main_host, read_file, run_command,
  start_command, write_file,
}
import ./main { openings, output_for, saved_script, setup, with_tool }

test "a session that's put down after every line ends as one that wasn't" with scenarios {
  with_tool(() => {
    lines = [
      "Stay.",
      "Go.",
      "propose \"Gö\" \\ now",
      "condition Save.",
      "pass",
      "stand",
      "agree Yes.",
      "agree",
      "agree",
      "revisit 1",
      "object No.",
      "pass",
      "withdraw",
    ]
    _ = run_command("j", input: setup)
    for line in lines {
      expect run_command("j", input: line).stdout.starts_with("Picking up where you left off")
    }

    expect saved_script().contains("[13] ")
    expect output_for("{setup}{lines.join("\n")}").ends_with(saved_script())
  })
}

test "an arrival is told with each decision that it ends, and the journal still opens"
    with scenarios {
  with_tool(() => {
    decisions = "propose Go.\nagree\nagree\npropose Wait.\npass\npass\n/decide 2\n/decide 1\n"
    _ = run_command("j", input: "{setup}{openings}{decisions}")
    expect run_command("j", input: "/join Afraid\n").stdout.contains("""

      Afraid has joined.
      Your decision on proposal 1 has lapsed.
      Your decision on proposal 2 has lapsed.

      Afraid, where do you stand?
      """)
    expect saved_script().contains("[10] (You decide on proposal 1 [3].)")
    expect not saved_script().contains("DECIDED")

    _ = run_command("j", input: "Help.\npass\n/decide 1\n")
    expect saved_script().contains("  | Go.\n  It isn't agreed: there's no yes from Afraid.\n")
  })
}

test "a line is saved before the next question is asked" with scenarios {
  with_tool(() => {
    process = start_command("j")
    process.type_text("{setup}Stay.\n")
    expect becomes_true(1s, () => process.stdout().contains("Restless, where do you stand?"))
    process.signal(:kill)
    expect saved_script().contains("  | Stay.\n")
  })
}

test "whatever fails during a save, the journal is the old one or the new one" with scenarios {
  with_tool(() => {
    _ = run_command("j", input: "{setup}Stay.\n")
    check_all_or_nothing("j", input: "Go.\n", reads: ["j --script"])
  })
}

test "of two sessions at once, one is saved and the other gets its words back" with scenarios {
  with_tool(() => {
    _ = run_command("j", input: setup)
    sessions = [(start_command("j"), "  | First.\n"), (start_command("j"), "  | Second.\n")]
    for (process, _) in sessions {
      expect becomes_true(1s, () => process.stdout().contains("where do you stand?"))
    }

    for (process, shown) in sessions {
      process.type_text(shown.trim_prefix("  | "))
      process.close_input()
    }

    expect sessions.map(((process, _)) => process.wait_for_exit(1m) else -1).sorted() == [0, 1]
    for (process, shown) in sessions {
      expect process.stdout().contains(shown)
      expect saved_script().contains(shown) == (process.exit_code() == 0)
      expect process.stderr().contains("changed by something else") == (process.exit_code() == 1)
    }
  })
}

test "if the very first save fails, the decision and the voices are given back" with scenarios {
  with_tool(() => {
    result = run_command("missing/j", input: "{setup}{openings}")
    expect result.exit_code == 1
      and result.stderr == "choir: \"missing/j\": no such file or folder\n"
    expect result.stdout.contains("A CHOIR OF ONE\nShould I move?\nVoices: Cautious, Restless\n")
    expect not result.stdout.contains("where do you stand?")
  })
}

test "a journal that's begun elsewhere during the setup isn't written over" with scenarios {
  with_tool(() => {
    slow = start_command("j")
    expect becomes_true(1s, () => slow.stdout().contains("What are you torn about?"))
    _ = run_command("j", input: "{setup}{openings}")
    kept = read_file("j")

    slow.type_text("Should I quit?\nBold\nTired\n\n")
    expect slow.wait_for_exit(1m) == 1
    expect slow.stdout().contains("A CHOIR OF ONE\nShould I quit?\nVoices: Bold, Tired\n")
    expect read_file("j") == kept
  })
}

test "a journal that's deleted during a session isn't brought back" with scenarios {
  with_tool(() => {
    process = start_command("j")
    process.type_text(setup)
    expect becomes_true(1s, () => process.stdout().contains("where do you stand?"))

    main_host()
      .edit_disk(disk => disk.files.retain((path, _) => path != "j" and not path.ends_with("/j")))
    process.type_text("Stay.\n")
    expect process.wait_for_exit(1m) == 1
    expect process.stdout().contains("  | Stay.\n") and read_file("j") is none
  })
}

// Types what comes earlier, waits for the question, fills the disk and types the line, which can't
// be saved. Returns all that the session printed.
fn output_on_full_disk(question: Str, line: Str, earlier: Str = "") -> Text {
  process = start_command("j")
  process.type_text(earlier)
  expect becomes_true(1s, () => process.stdout().contains(question))
  kept = read_file("j")

  main_host().edit_disk(disk => { disk.free_bytes = 0 })
  process.type_text("{line}\n")
  expect process.wait_for_exit(1m) == 1
  expect read_file("j") == kept
  process.stdout()
}

test "if the disk fills up, the line that wasn't saved is given back" with scenarios {
  with_tool(() => {
    output = output_on_full_disk("Restless, where do you stand?", "Go.", earlier: "{setup}Stay.\n")
    expect output.contains("[1] Cautious says:\n  | Stay.\n\n[2] Restless says:\n  | Go.\n")
  })
}

test "an agreement that couldn't be saved isn't announced" with scenarios {
  with_tool(() => {
    earlier = "{setup}{openings}propose Visit.\nagree\n"
    output = output_on_full_disk("these are your words", "agree", earlier)
    expect not output.contains("Proposal 1 is agreed")
  })
}

test "a ruling is saved whole or not at all, and isn't announced unless it was" with scenarios {
  with_tool(() => {
    _ = run_command("j", input: "{setup}{openings}propose Visit.\nagree\npass\n")
    check_all_or_nothing("j", input: "/decide 1\n", reads: ["j --script"])

    output = output_on_full_disk("condition WORDS or pass)", "/drop 1")
    expect not output.contains("Proposal 1 is set aside")
    expect output.contains("(You set aside proposal 1 [3].)")
    expect not saved_script().contains("You set aside")
  })
}

test "an arrival is saved whole or not at all, and isn't announced unless it was" with scenarios {
  with_tool(() => {
    _ = run_command("j", input: "{setup}{openings}")
    check_all_or_nothing("j", input: "/join Afraid\n", reads: ["j --script"])

    output = output_on_full_disk("/script shows it all so far.\n\n", "/join Tired")
    expect not output.contains("has joined")
    expect output.contains("(You bring in Tired.)")
    expect not saved_script().contains("Tired")
  })
}

test "a file that isn't a sound journal is left alone" with scenarios {
  with_tool(() => {
    _ = run_command("j", input: "{setup}{openings}/join Afraid\n")
    sound = read_file("j") else panic("the journal was saved")
    for damaged in [
      "",
      "My diary",
      "My diary\n",
      sound[..sound.size / 2],
      sound.replace(`"voice": 1`, `"voice": 2`),  // Afraid hadn't joined yet.
      sound.replace(`"voice": 1`, `"voice": 3`),
      sound.replace(`"voice": 1,`, ""),
      sound.replace("Stay.", `\u001b[2J`),
      sound.replace("Restless", "CAUTIOUS"),
      sound.replace("Afraid", "restless"),
      sound.replace(`"question"`, `"note": "Saving would erase this.", "question"`),
    ] {
      write_file("j", damaged)
      expect run_command("j", input: setup) == CommandResult {
        exit_code: 1,
        stderr: "choir: the file isn't a journal, or is damaged, so it was left alone\n",
      }

      expect read_file("j") == damaged
    }
  })
}
