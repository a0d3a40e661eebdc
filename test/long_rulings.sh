#!/bin/sh
# A long session that decides on or sets aside each of 200 proposals is saved whole and reads back
# the same.
set -eu
. "$(dirname "$0")/hold_session.sh"

awk 'BEGIN {
  print "Should I move?\nCautious\nRestless\n\nStay.\nGo."
  print "object No.\nobject Yes.\npass\nstand\nagree\nstand"
  for (plan = 1; plan <= 200; plan++) {
    print "propose Plan " plan "\nagree\npass"
    print (plan % 2 ? "/decide " plan "\nstand" : "/drop " plan)
  }
}' > in

hold_session
test "$(grep -c 'has been decided on\. Does your objection' out)" = 100
test "$(sed -n '/^DECIDED$/,/^AGREED$/p' saved | grep -c '| Plan')" = 100
test "$(sed -n '/^SET ASIDE$/,$p' saved | grep -c '| Plan')" = 100
