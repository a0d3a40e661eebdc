# Notes

## Open questions about the spec
- **What does "passed over" rule out?** We take the strict reading: while an objection has no
  answer, the journal asks about nothing else. Only the objector can let it go, by withdrawing it.
  The writer may still end the session, and the script then names the objection as unanswered.
- **Does putting a proposal forward count as accepting it?** We say no. Its author is asked like
  everyone else, since anything less would put words in its mouth.
- **Is a condition an acceptance or an objection?** We treat it as an objection. It has to be
  answered, and the journal never decides that it has been met: its voice has to agree.
- **Should `agree` with words count as a yes?** It does, unless the words open like a condition (see
  below). So `agree once we've saved` and `agree to disagree` make a proposal agreed, with those
  words quoted under it, and settle an objection. No list can catch every such phrase. The
  alternatives are to have `agree` take no words, or to ask the voice to confirm each time.
- **May a voice pass on its opening?** We say no, and take `pass` there as its words, since "Pass."
  can be a real answer to a decision. The alternative is to refuse a line that's only a move.
- **Should Ctrl-C print the script?** It doesn't: it stops the program at once. A FILE has every
  entry by then, but a session with none is lost. The alternative is to treat it like `/end`.
- **Should an unfinished setup be kept?** It isn't. Leaving before the empty line after the names
  saves and prints nothing. The alternative is to save the decision and the names so far.
- **How long may a journal get?** We set no limit, but a turn's time grows with the square of its
  length: about 0.01 s at 2,000 entries, 0.1 s at 8,000 and 2 s at 32,000. The alternative is to
  keep running tallies beside the entries.

## Rules that must always hold
1. The journal never puts words in my voices' mouths. Whatever it shows as a voice's words, I typed
   as that voice, and silence never counts as a yes.
2. A proposal is agreed only when every voice has accepted its current wording. Editing it reopens
   the question.
3. No voice is passed over while it has an objection that nobody has answered.
4. The journal brings together the voices that have been avoiding each other.
5. The script has the whole conversation, and hides no disagreement that remains.
6. Nothing that I wrote is changed or lost afterward.

## Other rules
- There are at least two voices, and they're fixed once the openings begin. Names that differ only
  in case are the same name. A voice can't pass on its opening: whatever it types there, even
  `pass`, is its opening line.
- The journal asks in this order: an unanswered objection, oldest first; a missing opening; an
  objection that the voice it was aimed at hasn't heard; whether an answered objection still stands;
  the proposals, in order; statements that a voice hasn't heard; and last the open floor.
- A pairing is more avoided the fewer times the listener has replied to the speaker. A pass isn't a
  reply. In a tie an objection goes to the voice that it was aimed at, and otherwise the older line
  and the voice that was named first win.
- Any other voice's agreement, objection or condition answers an objection. A pass, a statement, a
  proposal or an edit doesn't. If everyone passes, the objector withdraws it, or stands by it and
  has it go around again.
- An objection remains a disagreement until it's withdrawn, the line that it's about is withdrawn,
  or the voice that it was aimed at agrees with it. One to a proposal remains until its voice
  withdraws it or replies to the proposal again, or it has been answered and the proposal edited.
- A wording's author is asked about it last. A voice whose objection to it was answered or withdrawn
  is asked again. A voice that passes keeps its position, and isn't asked again until there's an
  edit or it types `revisit`.
- Any voice may edit any proposal. Going back to an earlier wording is an edit like any other, and
  an edit that changes nothing is refused.
- `agree` followed by "if", "only if", "but only", "unless", "provided" or "as long as" is refused,
  since it's probably a condition. Only the letters count, in either case, so `agree (If, say, …)`
  is refused too. A condition that's worded any other way is recorded as the `agree` that was typed.
- Wherever the journal says that a voice can live with a proposal, it quotes any words that came
  with that voice's latest `agree`.
- Words lose the space around them and nothing else. A line that isn't UTF-8, or has a control
  character other than a tab, is refused. A line that begins with `/` is always a command.
- A Linux terminal cuts a longer line to 4,095 bytes, so a line that arrives from a terminal at that
  size is refused. Piped input has no limit.
- With an objection unanswered, `/end` has to be typed twice. The end of the input ends at once.
- If a save fails, or something else has changed the file, the session prints its script, so that no
  words are lost, and exits with 1. A file that isn't a sound journal, even an empty one, is left
  alone, and the exit code is 1.
