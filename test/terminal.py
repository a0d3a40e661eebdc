#!/usr/bin/env python3
# Types long lines at a real terminal, which on Linux echoes all of a line and then passes on only
# its start.
import json
import os
import pty
import subprocess
import sys
import termios

if sys.platform != "linux":
    with open(os.environ["SKIP_FILE"], "w") as reason:
        reason.write("this is about Linux's terminals")
    sys.exit()


# Returns what the program printed, and the journal that it saved.
def type_lines(lines):
    keyboard, terminal = pty.openpty()
    modes = termios.tcgetattr(terminal)
    modes[3] &= ~termios.ECHO  # Nothing reads the echo.
    termios.tcsetattr(terminal, termios.TCSANOW, modes)
    with open("out", "w") as out:
        program = subprocess.Popen([os.environ["PROGRAM"], "j"], stdin=terminal, stdout=out)

    os.close(terminal)
    with open(keyboard, "wb") as keys:
        keys.write("".join(line + "\n" for line in lines + ["/end"]).encode())
        keys.flush()
        assert program.wait(timeout=30) == 0

    with open("out", encoding="utf-8") as out, open("j", encoding="utf-8") as saved:
        result = out.read(), json.load(saved)

    os.remove("j")
    return result


printed, journal = type_lines(["Move?", "Cautious", "Restless", "", "word " * 1200 + "But no."])
assert journal["entries"] == [], "a line was recorded without its end"
assert "may have cut it short" in printed

# The terminal has cut each of these, though none arrives at the size where it cuts.
BACKSPACE, CTRL_D, CTRL_W, BYTE_ORDER_MARK = "\x7f", "\x04", "\x17", "\ufeff"
setup = ["Move?", "Cautious", "Restless", ""]
paste = "word " * 1000 + "But no."
for lines in [
    setup + [paste + BACKSPACE],
    setup + [paste + CTRL_W],
    setup + ["I " + CTRL_D + paste],
    [BYTE_ORDER_MARK + paste] + setup,
]:
    printed, journal = type_lines(lines)
    assert "word" not in json.dumps(journal), "an edited line was recorded without its end"
    assert "may have cut it short" in printed

# Wherever words are typed, they're kept whole, or refused with the reason. Those that fit are kept.
places = [
    ([], "", setup),
    (setup[:1], "", setup[1:]),
    (setup, "", []),
    (setup + ["Stay.", "Go."], "propose ", []),
]
for before, verb, after in places:
    for filler in ["x", " ", "é", "語"]:
        for size in [100, 1024, *range(4093, 4099), 9000]:
            room = size - len(verb + "BEGIN" + "END")
            count, spare = divmod(room, len(filler.encode()))
            words = "BEGIN" + "x" * spare + filler * count + "END"
            printed, journal = type_lines(before + [verb + words] + after)
            saved = json.dumps(journal, ensure_ascii=False)
            case = f"{size} bytes of {filler!r} after {before}"
            if "BEGIN" in saved or size < 4095:
                assert f'"{words}"' in saved, f"{case} weren't kept whole"
            else:
                assert "may have cut it short" in printed, f"{case} were dropped with no reason"
