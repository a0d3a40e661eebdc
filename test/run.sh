#!/bin/sh
# Holds a whole session with the built program, $PROGRAM, in an empty folder.
set -eu

"$PROGRAM" journal.json > out <<'END'
Should I move?
Cautious
Restless

We have no savings.
I'm wilting here.
propose Go in May.
condition Only once we've saved.
reword 1 Go once we've saved.
agree
agree
agree
object We never will.
pass
stand
/end
/end
END

cat > expected <<'END'
AGREED

[5] Restless rewords proposal 1:
  | Go once we've saved.
  Every voice can live with it.

REMAINING DISAGREEMENTS

[1] Cautious says:
  | We have no savings.
  [9] Restless objects to Cautious [1]:
    | We never will.
    Nobody has answered this.
END

sed -n '/^AGREED$/,$p' out | diff expected -

# The journal was saved, and only its owner can read it.
"$PROGRAM" journal.json --script | sed -n '/^AGREED$/,$p' | diff expected -
ls -l journal.json | grep -q '^-rw-------'
