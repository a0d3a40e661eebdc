// What each command does, in the setup and during a session.
import server/scenarios
import ./main { openings, output_for, setup, with_tool }

test "commands and lines that can't be used are never recorded" with scenarios {
  with_tool(() => {
    noise = concat(["/help\n/status\n/script\n/quit\n\nyes\nstand\nrevisit 1\n", [0xff, '\n']])
    output = output_for(concat([setup, openings, noise]))
    expect output.count("Nothing was recorded.") == 4
    expect output.contains("That line isn't UTF-8 text.\n")
    expect output.contains(
      "The commands are /help, /status, /script, /decide N, /drop N, /join NAME and /end.\n"
    )
    expect not output.contains("[3]")
  })
}

test "/help at an opening says that it takes no move, before it offers any" with scenarios {
  with_tool(() => {
    (before, some(_)) = output_for("{setup}/help\n").cut_text("  pass ") else panic("no help")
    expect before.contains("An opening takes no move")
  })
}

test "/script shows the conversation so far, and the session goes on" with scenarios {
  with_tool(() => {
    output = output_for("{setup}Stay.\n/script\nGo.\n")
    expect output.count("THE CONVERSATION\n\n[1] Cautious says:\n  | Stay.\n") == 2
    expect output.count("[2] Restless says:\n  | Go.\n") == 1
  })
}

test "a ruling is a command even in the setup and at an opening, and /help covers both"
    with scenarios {
  with_tool(() => {
    output = output_for("/decide 1\n{setup}/drop 1\n/help\n{openings}")
    expect output.count("First name the decision and the voices") == 1
    expect output.count("There's no proposal with that number. Nothing was recorded.") == 1
    expect output.contains("\n  /decide N  ") and output.contains("\n  /drop N  ")
    expect output.contains("Should I move?\nVoices")
      and output.contains("[1] Cautious says:\n  | Stay.")
  })
}

test "/join is a command even in the setup, and /help covers it" with scenarios {
  with_tool(() => {
    output = output_for("/join Afraid\nGo?\nCautious\n/join Afraid\n/join\nRestless\n\n/help\n")
    expect output.count("First name the decision and the voices, or /end to leave.\n") == 3
    expect output.contains("\n  /join NAME  ")
    expect output.contains("Go?\nVoices: Cautious, Restless\n")
  })
}

test "ending on an unanswered objection takes a second /end" with scenarios {
  with_tool(() => {
    warning = "Restless is still waiting for an answer."
    answered = output_for("{setup}{openings}object No.\n/end\nagree\n/end\nstand\n")
    expect answered.count(warning) == 1
      and answered.contains("[4] Cautious agrees with Restless [3].")

    ended = output_for("{setup}{openings}object No.\n/end\n/end\nagree\n")
    expect ended.count(warning) == 1
      and ended.ends_with("    | No.\n    Nobody has answered this.\n")
  })
}
