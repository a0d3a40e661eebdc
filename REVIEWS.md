# Reviews

## 2027-01-09, at befb0d9

### What was tried
- 2,000 random sessions with every move and command. Each script was checked against its own
  conversation for what's agreed, decided, set aside and remaining, and was read back from its file.
- Files that were cut short, linked, deleted or replaced during a session, or in a missing folder.
  Two sessions on one file, kills while saving, and the program piped into itself.
- Nearly every Unicode character, CR LF, a line of 50 MB, huge proposal numbers, and journals of up
  to 8,000 entries or 12 voices.
- Long, edited and pasted lines in a real terminal, and names in several languages.

Only what's below went wrong.

### Bugs
**1. An overlong line that's edited in a terminal is cut short and saved, with no warning.**

Input: in a Linux terminal, paste an opening of more than 4,095 bytes (about 700 English words),
press Backspace once, and then Enter. Ctrl-W in place of Backspace does the same. After
`stet build`, and with no tmp/cut.json yet:

    import os, pty, subprocess, time
    keyboard, terminal = pty.openpty()
    run = subprocess.Popen(["tmp/main", "tmp/cut.json"], stdin=terminal)
    opening = b"word " * 1000 + b"but I will not go. "
    for keys in [b"Q\nA\nB\n\n", opening, b"\x7f\n", b"/end\n"]:
        os.write(keyboard, keys)
        time.sleep(0.3)
    run.wait()

Right answer: the line is kept whole, or is refused, as it is without the Backspace. README.md says
that a line too long for the terminal is refused, and rule 6 in NOTES.md says that nothing written
is changed or lost.

What it did: it recorded the first 4,094 bytes as A's opening, went on to B, and exited with 0. The
terminal had shown the whole line, but the last 924 bytes, with "but I will not go.", are in neither
the file nor the script.

**2. Minor: a Turkish name can be taken twice, in different capitals.**

Input: `printf 'Q\nIşık\nB\n\na\nb\n/join IŞIK\n' | tmp/main`, or the same with `ipek` and `İpek`.

Right answer: "There's already a voice with that name." The ticket refuses a name that a voice has,
"whatever its capitals", and NOTES.md says that names that differ only in case are the same name.

What it did: IŞIK joined, and the script has `Voices: Işık, B, IŞIK`. No voice can be removed, so
every proposal now needs a yes from both. Greek `Φόβος` and `ΦΟΒΟΣ`, whose capitals drop the accent,
also count as two names.

### For the owner to decide
These follow README.md and NOTES.md, but could hurt a user. Each was tried with voices A and B.

1. **Should an answer that's withdrawn still count?** After `propose Go.`, `object Too dear.`,
   `object It is cheap.`, `pass` and `withdraw`, the only answer to "Too dear." has been taken back.
   A is still told "you've been answered", and is shown that answer with no sign that it was
   withdrawn. `/decide` is no longer held up for want of an answer.
2. **Should any edit clear an answered objection from the remaining disagreements?** Follow those
   moves with `reword 1 Go!`. "Too dear." is then only in the conversation, and the summary says
   "A hasn't decided", though A never gave way. It stays so if A passes, even after `/decide 1`.
3. **Should more kinds of `agree` be questioned?** `agree but if we save` and
   `agree on condition that we save` make a proposal agreed, though the words are quoted under it.
   And `agree 2`, typed when asked about proposal 1, is a yes to proposal 1.
4. **Should there be a way to take back a slip?** Paste two lines as A's opening, and the second is
   saved for good as B's opening. A misspelt `/join` likewise adds a voice for good.
5. **Should Ctrl-C print the script?** With no FILE, it loses the whole session.
6. **The two open questions in NOTES.md still need an answer.** A `/join` makes a decision lapse,
   and a newcomer waits behind an unanswered objection, though the ticket calls joining "only an
   arrival" and has the opening come "straight away".
