# Reviews

Both bugs below have since been fixed, and the owner has settled every question. NOTES.md has the
rules as they stand.

## 2027-01-09, at befb0d9

### What was tried
- 2,000 random sessions with every move and command. Each script was checked against its own
  conversation for what's agreed, decided, set aside and remaining, and was read back from its file.
- Files that were cut short, linked, deleted or replaced during a session, or in a missing folder.
  Two sessions on one file, kills while saving, and the program piped into itself.
- Nearly every Unicode character, CR LF, a line of 50 MB, huge proposal numbers, and journals of up
  to 8,000 entries or 12 voices.
- Long, edited and pasted lines in a real terminal, and names in several languages.

Only what's below went wrong.

### Bugs
**1. An overlong line that's edited in a terminal is cut short and saved, with no warning.**

Input: in a Linux terminal, paste an opening of more than 4,095 bytes (about 700 English words),
press Backspace once, and then Enter. Ctrl-W in place of Backspace does the same. After
`stet build`, and with no tmp/cut.json yet:

    import os, pty, subprocess, time
    keyboard, terminal = pty.openpty()
    run = subprocess.Popen(["tmp/main", "tmp/cut.json"], stdin=terminal)
    opening = b"word " * 1000 + b"but I will not go. "
    for keys in [b"Q\nA\nB\n\n", opening, b"\x7f\n", b"/end\n"]:
        os.write(keyboard, keys)
        time.sleep(0.3)
    run.wait()

Right answer: the line is kept whole, or is refused, as it is without the Backspace. README.md says
that a line too long for the terminal is refused, and rule 6 in NOTES.md says that nothing written
is changed or lost.

What it did: it recorded the first 4,094 bytes as A's opening, went on to B, and exited with 0. The
terminal had shown the whole line, but the last 924 bytes, with "but I will not go.", are in neither
the file nor the script.

**2. Minor: a Turkish name can be taken twice, in different capitals.**

Input: `printf 'Q\nIşık\nB\n\na\nb\n/join IŞIK\n' | tmp/main`, or the same with `ipek` and `İpek`.

Right answer: "There's already a voice with that name." The ticket refuses a name that a voice has,
"whatever its capitals", and NOTES.md says that names that differ only in case are the same name.

What it did: IŞIK joined, and the script has `Voices: Işık, B, IŞIK`. No voice can be removed, so
every proposal now needs a yes from both. Greek `Φόβος` and `ΦΟΒΟΣ`, whose capitals drop the accent,
also count as two names.

### For the owner to decide
These follow README.md and NOTES.md, but could hurt a user. Each was tried with voices A and B.

1. **Should an answer that's withdrawn still count?** After `propose Go.`, `object Too dear.`,
   `object It is cheap.`, `pass` and `withdraw`, the only answer to "Too dear." has been taken back.
   A is still told "you've been answered", and is shown that answer with no sign that it was
   withdrawn. `/decide` is no longer held up for want of an answer.
2. **Should any edit clear an answered objection from the remaining disagreements?** Follow those
   moves with `reword 1 Go!`. "Too dear." is then only in the conversation, and the summary says
   "A hasn't decided", though A never gave way. It stays so if A passes, even after `/decide 1`.
3. **Should more kinds of `agree` be questioned?** `agree but if we save` and
   `agree on condition that we save` make a proposal agreed, though the words are quoted under it.
   And `agree 2`, typed when asked about proposal 1, is a yes to proposal 1.
4. **Should there be a way to take back a slip?** Paste two lines as A's opening, and the second is
   saved for good as B's opening. A misspelt `/join` likewise adds a voice for good.
5. **Should Ctrl-C print the script?** With no FILE, it loses the whole session.
6. **The two open questions in NOTES.md still need an answer.** A `/join` makes a decision lapse,
   and a newcomer waits behind an unanswered objection, though the ticket calls joining "only an
   arrival" and has the opening come "straight away".

## 2027-01-09, second review, at 2ad429c

### What was tried
- 1,500 random sessions of up to 32 voices, with joins, rulings and restarts. Each turn, tie, floor
  round and lapse was compared with a new model of NOTES.md's rules.
- The release build, with odd arguments and file names, a hard link, a limit on file size, and input
  or output that's closed or full. Files with repeated or unknown keys, CR LF or a byte-order mark.
- Ctrl-D in mid-line, a stop and a hang-up in a real terminal, and names that look alike.
- Journals of up to 32,000 entries, made of unheard statements, decisions or one long argument. The
  slowest turn took 6 s. With 12 voices and 8,000 unheard statements it took 1.5 s, where NOTES.md
  says about 0.1 s.

Files and folders that the user may not write weren't tried, since this review ran as root.

### Bugs
No new bug was found. The two above are still open, and **bug 1 can be reached in two more ways,**
both rare, and neither with a Backspace. Let LONG be `b"word " * 1000 + b"but no."`, and give these
as the keys in its script:

- `[b"Q\nA\nB\n\n", b"I ", b"\x04", LONG, b"\n", b"/end\n"]`, which has a Ctrl-D before the paste.
  A's opening is saved as 4,096 of its 5,009 bytes.
- `[b"\xef\xbb\xbf" + LONG, b"\nA\nB\n\n", b"/end\n"]`, where the paste begins with a byte-order
  mark. The question is saved as 4,092 of its 5,007 bytes.

Each line should be kept whole or refused. Both lose "but no.", with no warning, and exit with 0.

### For the owner to decide
These could hurt a user, but NOTES.md allows them. Each was tried with voices A and B, typing the
moves straight after the openings.

1. **Does a condition on a statement need its own voice's agreement?** NOTES.md says both that "its
   voice has to agree" and that an objection ends when the voice that it was aimed at agrees. The
   program follows the second. After `condition Only if we find work.` and `agree Maybe one day.`, B
   is never shown the answer or asked again, and the remaining disagreements are "Nothing."
2. **Should an objector hear an answer that follows an edit?** After `propose Go.` and
   `object Too dear.`, the prompt offers "you can first reword". Type `reword 1 Go in June.` and
   `agree I will sell the car to pay for it.` A is asked about the new wording without that answer,
   and the session can end with "Every voice has been heard" though it was never replayed.
3. **Should a second objection to a proposal replace the first?** Type `propose Go.`,
   `object Too dear.`, `agree`, `object And too far.`, `pass` and `withdraw`. A took back only the
   second, and the wording hasn't changed, but the summary drops "Too dear." and says "A hasn't
   decided".
4. **Should a last word that `/join` interrupts come back?** Type `object No.`, `object Yes.`,
   `agree`, `stand`, `propose Go.`, `agree`, `agree` and `/decide 1`. B is asked whether its
   objection still stands. After `/join C` it's not asked again unless there's a new `/decide`,
   though the ticket says that the interrupted question comes back. This belongs with the first open
   question in NOTES.md.
5. **Are names that look the same one name?** `/join` accepts a taken name with a right-to-left mark
   (U+200F) after it, as pasted Hebrew or Arabic may have, or with a no-break space for its space.
   The script then has `Voices: Inner Child, B, Inner Child`, and their lines can't be told apart.
   It also accepts a name that's only a zero-width space (U+200B).
