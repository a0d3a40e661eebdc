#!/usr/bin/env python3
# Types long lines at a real terminal, which on Linux echoes all of a line and then passes on only
# its start.
import json
import os
import pty
import random
import subprocess
import sys
import termios

if sys.platform != "linux":
    with open(os.environ["SKIP_FILE"], "w") as reason:
        reason.write("this is about Linux's terminals")
    sys.exit()

# README.md gives both limits.
MAX_LINE_BYTES = 3000
MAX_ERASED_BYTES = 1094

BACKSPACE, CTRL_D, CTRL_W, BYTE_ORDER_MARK = "\x7f", "\x04", "\x17", "\ufeff"


# Returns what the program printed, and the journal that it saved.
def type_lines(lines):
    keyboard, terminal = pty.openpty()
    modes = termios.tcgetattr(terminal)
    modes[3] &= ~termios.ECHO  # Nothing reads the echo.
    termios.tcsetattr(terminal, termios.TCSANOW, modes)
    with open("out", "w") as out:
        program = subprocess.Popen([os.environ["PROGRAM"], "j"], stdin=terminal, stdout=out)

    os.close(terminal)
    with open(keyboard, "wb") as keys:
        keys.write("".join(line + "\n" for line in lines + ["/end"]).encode())
        keys.flush()
        assert program.wait(timeout=30) == 0

    with open("out", encoding="utf-8") as out, open("j", encoding="utf-8") as saved:
        result = out.read(), json.load(saved)

    os.remove("j")
    return result


printed, journal = type_lines(["Move?", "Cautious", "Restless", "", "word " * 1200 + "But no."])
assert journal["entries"] == [], "a line was recorded without its end"
assert "may have cut it short" in printed

# The terminal has cut each of these, though none arrives at the size where it cuts.
setup = ["Move?", "Cautious", "Restless", ""]
paste = "word " * 1000 + "But no."
for lines in [
    setup + [paste + BACKSPACE],
    setup + [paste + CTRL_W],
    setup + ["I " + CTRL_D + paste],
    [BYTE_ORDER_MARK + paste] + setup,
]:
    printed, journal = type_lines(lines)
    assert "word" not in json.dumps(journal), "an edited line was recorded without its end"
    assert "may have cut it short" in printed


# Wherever words are typed, they're kept whole if they fit, and are otherwise refused with the
# reason. The keys are typed after `before`, and leave the verb and the words on the screen.
def check(place, keys, words, case):
    before, verb, after = place
    printed, journal = type_lines(before + [keys] + after)
    saved = json.dumps(journal, ensure_ascii=False)
    case = f"{case} after {before}"
    if "BEGIN" in saved:
        assert f'"{words}"' in saved, f"{case} weren't kept whole"
    else:
        assert "may have cut it short" in printed, f"{case} were dropped with no reason"

    fits = len((verb + words).encode()) <= MAX_LINE_BYTES
    assert ("BEGIN" in saved) == fits, f"{case} were on the wrong side of the limit"


places = [
    ([], "", setup),
    (setup[:1], "", setup[1:]),
    (setup, "", []),
    (setup, "/join ", []),
    (setup + ["Stay.", "Go."], "propose ", []),
]

# Pastes, edits and Ctrl-Ds in any order.
rng = random.Random(1)
for run in range(300):
    place = before, verb, _ = rng.choice(places)
    words, erased = "BEGIN", 0
    keys = ("" if before else rng.choice(["", BYTE_ORDER_MARK])) + verb + words
    for _ in range(rng.randint(1, 3)):
        pasted = "".join(f" w{rng.randrange(1000):03}" for _ in range(rng.randint(220, 1000)))
        keys += rng.choice(["", CTRL_D]) + pasted
        words += pasted
        for key in rng.choices([BACKSPACE, CTRL_W], k=rng.choice([0, 1, 2, 50, 500])):
            erased += 1 if key == BACKSPACE else len("w000 ")
            if erased > MAX_ERASED_BYTES:
                break

            keys += key
            words = words[:-1] if key == BACKSPACE else words[: words.rindex("w")]

    check(place, keys + "END", words + "END", f"the keys of run {run}")

for place in places:
    verb = place[1]
    for filler in ["x", " ", "é", "語"]:
        for size in [100, 1024, *range(2999, 3003), *range(4093, 4099), 9000]:
            room = size - len(verb + "BEGIN" + "END")
            count, spare = divmod(room, len(filler.encode()))
            words = "BEGIN" + "x" * spare + filler * count + "END"
            check(place, verb + words, words, f"{size} bytes of {filler!r}")

# The most that README.md says can be erased from a line that was cut.
words = "BEGIN" + "x" * 5000
check(places[0], words + BACKSPACE * MAX_ERASED_BYTES, words[:-MAX_ERASED_BYTES], "the erasures")
