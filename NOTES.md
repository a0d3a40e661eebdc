# Notes

## Open questions about the spec
- **What does "passed over" rule out?** We take the strict reading: while an objection has no
  answer, the journal asks about nothing else. Only the objector can let it go, by withdrawing it.
  The writer may still end the session, and the script then names the objection as unanswered.
- **Does putting a proposal forward count as accepting it?** We say no. Its author is asked like
  everyone else, since anything less would put words in its mouth.
- **Is a condition an acceptance or an objection?** We treat it as an objection. It has to be
  answered, and the journal never decides that it has been met: its voice has to agree.

## Rules that must always hold
1. The journal never puts words in my voices' mouths. Whatever it shows as a voice's words, I typed
   as that voice, and silence never counts as a yes.
2. A proposal is agreed only when every voice has accepted its current wording. Editing it reopens
   the question.
3. No voice is passed over while it has an objection that nobody has answered.
4. The journal brings together the voices that have been avoiding each other.
5. The script has the whole conversation, and hides no disagreement that remains.
6. Nothing that I wrote is changed or lost afterward.
