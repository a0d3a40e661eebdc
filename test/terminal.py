#!/usr/bin/env python3
# Types long lines at a real terminal, which on Linux echoes all of a line and then passes on only
# its start. Wherever words are typed, they have to be kept whole or refused.
import collections
import functools
import json
import os
import pty
import random
import subprocess
import sys
import termios

# README.md gives both limits.
MAX_LINE_BYTES = 3000
MAX_ERASED_BYTES = 1094

BACKSPACE, CTRL_D, CTRL_W, BYTE_ORDER_MARK = "\x7f", "\x04", "\x17", "\ufeff"

# Somewhere that words are typed: the lines before them, what their line begins with, and the lines
# that finish the setup.
Place = collections.namedtuple("Place", "before verb after")

SETUP = ("Move?", "Cautious", "Restless", "")
QUESTION = Place((), "", SETUP)
NAME = Place(SETUP[:1], "", SETUP[1:])
OPENING = Place(SETUP, "", ())
JOIN = Place(SETUP, "/join ", ())
MOVE = Place(SETUP + ("Stay.", "Go."), "propose ", ())
PLACES = [QUESTION, NAME, OPENING, JOIN, MOVE]


# Returns what the program printed, and the journal that it saved.
def type_lines(lines):
    keyboard, terminal = pty.openpty()
    modes = termios.tcgetattr(terminal)
    modes[3] &= ~termios.ECHO  # Nothing reads the echo.
    termios.tcsetattr(terminal, termios.TCSANOW, modes)
    with open("out", "w") as out:
        program = subprocess.Popen([os.environ["PROGRAM"], "j"], stdin=terminal, stdout=out)

    os.close(terminal)
    with open(keyboard, "wb") as keys:
        keys.write("".join(line + "\n" for line in [*lines, "/end"]).encode())
        keys.flush()
        assert program.wait(timeout=30) == 0

    with open("out", encoding="utf-8") as out, open("j", encoding="utf-8") as saved:
        result = out.read(), json.load(saved)

    os.remove("j")
    return result


@functools.lru_cache(maxsize=None)
def journal_without_line(place):
    _, journal = type_lines(place.before + place.after)
    assert len(journal["entries"]) == len(place.before[len(SETUP) :]), "an entry was made up"
    return journal


# The keys leave the place's verb and the words on the screen. The words are kept whole if that line
# fits. Otherwise it's refused with the reason, and no part of it is recorded.
def check(place, keys, words, case):
    printed, journal = type_lines([*place.before, keys, *place.after])
    case = f"{case}, after {place.before}"
    if len((place.verb + words).encode()) <= MAX_LINE_BYTES:
        assert f'"{words}"' in json.dumps(journal, ensure_ascii=False), f"not kept whole: {case}"
    else:
        assert journal == journal_without_line(place), f"recorded, though too long: {case}"
        assert "may have cut it short" in printed, f"dropped with no reason: {case}"


def check_sizes_around_the_limits():
    for place in PLACES:
        for filler in ["x", " ", "é", "語"]:
            for size in [100, 1024, *range(2999, 3003), *range(4093, 4099), 9000]:
                room = size - len(place.verb + "BEGIN" + "END")
                count, spare = divmod(room, len(filler.encode()))
                words = "BEGIN" + "x" * spare + filler * count + "END"
                check(place, place.verb + words, words, f"{size} bytes of {filler!r}")


# The terminal cuts each of these, though only the first arrives at the size where it cuts.
def check_lines_that_were_cut():
    paste = "word " * 1200 + "But no."
    check(OPENING, paste, paste, "a paste")

    paste = "word " * 1000 + "But no."
    check(OPENING, paste + BACKSPACE, paste[:-1], "a paste and a Backspace")
    check(OPENING, paste + CTRL_W, paste[: -len("no.")], "a paste and a Ctrl-W")
    check(OPENING, "I " + CTRL_D + paste, "I " + paste, "a Ctrl-D and a paste")
    check(QUESTION, BYTE_ORDER_MARK + paste, paste, "a paste with a byte-order mark")

    paste = "BEGIN" + "x" * 5000
    erasures = BACKSPACE * MAX_ERASED_BYTES
    check(QUESTION, paste + erasures, paste[:-MAX_ERASED_BYTES], "the most that may be erased")


# Pastes, edits and Ctrl-Ds in any order. Returns the keys, and the words that they leave.
def draw_keys(rng, place):
    words, erased = "BEGIN", 0
    keys = ("" if place.before else rng.choice(["", BYTE_ORDER_MARK])) + place.verb + words
    for _ in range(rng.randint(1, 3)):
        pasted = "".join(f" w{rng.randrange(1000):03}" for _ in range(rng.randint(220, 1000)))
        keys += rng.choice(["", CTRL_D]) + pasted
        words += pasted
        for key in rng.choices([BACKSPACE, CTRL_W], k=rng.choice([0, 1, 2, 50, 500])):
            erased += 1 if key == BACKSPACE else len("w000 ")
            if erased > MAX_ERASED_BYTES:
                break

            keys += key
            words = words[:-1] if key == BACKSPACE else words[: words.rindex("w")]

    return keys + "END", words + "END"


def check_drawn_edits():
    rng = random.Random(1)
    for run in range(300):
        place = rng.choice(PLACES)
        keys, words = draw_keys(rng, place)
        check(place, keys, words, f"the keys of run {run}")


if sys.platform == "linux":
    check_sizes_around_the_limits()
    check_lines_that_were_cut()
    check_drawn_edits()
else:
    with open(os.environ["SKIP_FILE"], "w") as reason:
        reason.write("this is about Linux's terminals")
