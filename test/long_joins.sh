#!/bin/sh
# A long session in which 100 voices join, each after a decision, is saved whole and reads back the
# same.
set -eu
. "$(dirname "$0")/hold_session.sh"

awk 'BEGIN {
  print "Should I move?\nCautious\nRestless\n\nStay.\nGo.\npropose Visit.\nagree\nagree\n/decide 1"
  for (late = 1; late <= 100; late++) {
    print "/join Late " late "\nOpening " late "\nagree\n/decide 1"
  }
}' > in

hold_session
test "$(grep -c '^Your decision on proposal 1 has lapsed\.$' out)" = 100
test "$(grep -c '^Proposal 1 is agreed' out)" = 101
grep -q '^Voices: Cautious, Restless, Late 1, .*, Late 100$' saved
grep -q '^\[403\] (You bring in Late 100\.)$' saved
grep -q '^  It is agreed\.$' saved
