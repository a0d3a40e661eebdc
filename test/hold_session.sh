# For the scripts that run a long session. They source this file, so it has no #! line.

# Types the file `in` into a new journal, and checks that the session ends with the script that the
# journal has when it's read back. Leaves all that was printed in `out`, and that script in `saved`.
hold_session() {
  "$PROGRAM" journal.json < in > out
  "$PROGRAM" journal.json --script > saved
  sed -n '/^A CHOIR OF ONE$/,$p' out | cmp - saved
}
