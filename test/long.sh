#!/bin/sh
# A session far longer than anyone would type, with 30 voices and a line of a megabyte, is saved
# whole and reads back the same.
set -eu
. "$(dirname "$0")/hold_session.sh"

awk 'BEGIN {
  print "Should I move?"
  for (voice = 1; voice <= 30; voice++) print "Voice " voice
  print ""
  for (word = 0; word < 200000; word++) printf "word "
  print "end."
  for (voice = 2; voice <= 30; voice++) print "Opening " voice
  count = split("object No.|agree|condition If.|pass|agree Yes.|stand|agree|withdraw", moves, "|")
  for (turn = 0; turn < 1000; turn++) {
    if (turn % 100 == 0) print "propose Plan " turn
    if (turn % 70 == 69) print "reword 1 Better plan " turn
    print moves[turn % count + 1]
  }
}' > in

hold_session
grep -q '^\[600\] ' saved
grep -q '^  | word .* end\.$' saved
