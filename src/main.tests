// These tests run the real main on a simulated machine. So do those that import these helpers.
import server/scenarios { CommandResult, becomes_true, run_command, start_command }

pub fn with_tool(scene: fn()) { scenarios.run(main, autostart: false, scene) }

pub const setup: Str = "Should I move?\nCautious\nRestless\n\n"
pub const openings: Str = "Stay.\nGo.\n"

pub fn output_for(input: [u8]) -> Text {
  result = run_command("", input: input)
  expect result.exit_code == 0 and result.stderr == ""
  result.stdout
}

// The script of the journal in the file j, which is where the tests keep theirs.
pub fn saved_script() -> Text { run_command("j --script").stdout }

test "each question is printed before its answer is read" with scenarios {
  with_tool(() => {
    process = start_command("")
    for (question, answer) in [
      ("What are you torn about?\n", "Should I move?\n"),
      ("when they're all here.\n", "Cautious\nRestless\n\n"),
      ("Cautious, where do you stand? Write a line in your own words.\n", "Stay.\n"),
      ("Restless, where do you stand? Write a line in your own words.\n", "Go.\n"),
      ("condition WORDS or pass)\n", "/end\n"),
    ] {
      expect becomes_true(1s, () => process.stdout().ends_with(question))
      process.type_text(answer)
    }

    expect process.wait_for_exit(1s) == 0
  })
}

test "a whole session is told of its agreement, and ends by itself" with scenarios {
  with_tool(() => {
    output = output_for(
      "{setup}{openings}propose Visit.\nagree (if we save)\nobject\nagree\nagree\n/status\nagree\nagree\npass\npass\nsay Late.\n"
    )
    expect output.count("That sounds like a condition.") == 1
    expect output.count("That needs some words. Nothing was recorded.") == 1
    (before, some(after)) =
      output.cut_text("Proposal 1 is agreed") else panic("it wasn't announced")
    expect before.contains("Restless, these are your words.") and not after.contains("is agreed")
    expect after.count("  | Visit.\n  Every voice can live with it.\n") == 2
    expect after.contains("Every voice has been heard, and none has anything to add.\n")
    expect not output.contains("It stops here") and not output.contains("Late.")
  })
}

test "a yes is never reported without the words that came with it" with scenarios {
  with_tool(() => {
    output = output_for("{setup}{openings}propose Go in May.\nagree once we've saved\nagree\n")
    expect output.contains(
      "    | once we've saved\n  Restless hasn't decided.\nRestless, these are your words."
    )
    expect output.ends_with("""
      AGREED

      [3] Restless puts forward proposal 1:
        | Go in May.
        Every voice can live with it.
        [4] Cautious agrees with proposal 1 [3]:
          | once we've saved

      REMAINING DISAGREEMENTS

      Nothing.

      """)
  })
}

test "an opening is kept whole, even if it reads like a move" with scenarios {
  with_tool(() => {
    output = output_for("{setup}\npass\nsay no\n")
    expect output.count("That needs some words.") == 1
    expect output.contains("[1] Cautious says:\n  | pass\n\n[2] Restless says:\n  | say no\n")
  })
}

test "a piped line is kept, even at a size that's refused from a terminal" with scenarios {
  line = each("x".repeat(3001), "x".repeat(4095), "Still no. ".repeat(500) + "I will not go.")
  with_tool(() => expect output_for("{setup}{line}\n").count("  | {line}\n") == 1)
}

test "lines may end with CR LF" with scenarios {
  with_tool(() => {
    input = "{setup}{openings}object No.\nagree\n"
    expect output_for(input.replace("\n", "\r\n")) == output_for(input)
  })
}

test "a reader that goes away ends the tool with 141" with scenarios {
  with_tool(() => {
    process = start_command("")
    process.close_output()
    process.type_text(setup)
    expect process.wait_for_exit(1m) == 141
  })
}

test "an unknown option is refused" with scenarios {
  with_tool(() => expect run_command("--sing").exit_code == 2)
}

test "--script needs a journal" with scenarios {
  with_tool(() => {
    expect run_command("--script")
      == CommandResult { exit_code: 2, stderr: "choir: --script needs a FILE (see --help)\n" }
    expect run_command("j --script")
      == CommandResult { exit_code: 1, stderr: "choir: \"j\": no such file or folder\n" }
  })
}
