# Notes

## Rules that must always hold
1. The journal never puts words in my voices' mouths. Whatever it shows as a voice's words, I typed
   as that voice. Silence never counts as a yes, and my decision is never shown as a voice's words
   or as its yes.
2. A proposal is agreed only when every voice has accepted its current wording. Editing it reopens
   the question.
3. No voice is passed over while its objection has no answer, or only answers that were withdrawn.
   Neither `/decide` nor `/drop` gets past it.
4. The journal brings together the voices that have been avoiding each other.
5. The script has the whole conversation, and hides no disagreement that remains, whatever I decide.
   Its summary shows every objection to a current wording that its voice has neither withdrawn nor
   followed with a yes.
6. Nothing that I wrote is changed or lost afterward. Every line keeps its number, its voice and its
   words, even when I set a proposal aside or a voice joins.
7. A decision is in force only on a proposal's current wording, which every voice was asked about
   before I decided, and which none has objected to since.
8. No voice is given a name that another has.
9. Every old journal still opens, whatever its names. One that's picked up again has every voice
   that joined, and no line in a voice's name from before it joined.
10. A pasted line is kept whole or refused, within README.md's limit.

## Other rules
These are the ones that neither SPEC.md nor README.md gives.

### What's typed
- Words lose the space around them and nothing else. A line that isn't UTF-8, or has a control
  character other than a tab, is refused.
- The limit on a line from a terminal leaves out its ending, and a byte-order mark at the start of
  the input.
- A line that begins with `/` is always a command, so no name can begin with one. After `/join`, the
  name is the rest of the line.
- In the setup, an invisible name is refused as a line that needs words, and doesn't end the list.
  After `/join` it counts as missing.
- `agree` followed by "if", "only if", "but only", "unless", "provided" or "as long as" is refused,
  since it's probably a condition. Only the letters count, in either case, so `agree (If, say, …)`
  is refused too.

### Whose turn it is
- The journal asks in this order: a waiting objection, oldest first; a missing opening; an objection
  that the voice it was aimed at hasn't heard; whether a voice stands by its objection, after an
  answer or a decision, newest first; the proposals that aren't set aside, in order; statements that
  a voice hasn't heard; and last the open floor.
- A pass isn't a reply, so it leaves a pairing as avoided as it was. In a tie an objection goes to
  the voice that it was aimed at, and otherwise the older line and the voice that was named first
  win.
- No voice leaves. A newcomer can be asked to answer a waiting objection before it has opened, and
  if it uses `say` on that turn, that line is its opening.
- Nobody replies to the line that `/decide`, `/drop` or `/join` adds. The next turn is chosen
  afresh, and the floor's round restarts after the last voice that wrote. The floor's prompt offers
  the first two while some proposal is neither decided nor set aside.

### Objections
- If everyone passes on an objection, its voice withdraws it, or stands by it and has it go around
  again.
- A withdrawn answer counts as never given, except in the script's conversation and in how often
  voices have replied to each other. It isn't replayed among the answers, and its voice can be asked
  again. An objection that's left with no answer waits again even if its proposal has since been
  edited, agreed, decided on or set aside. It goes to each other voice that hasn't passed on it
  since it was made or last stood by.
- An objection to anything but a proposal remains a disagreement until it's withdrawn, the line that
  it's about is withdrawn, or the voice that it was aimed at agrees with it. Its own voice isn't
  then asked again. One to a current wording remains until it's withdrawn or its own voice says yes
  to that wording, whoever else agrees with it. Any other remains only while it's waiting.
- A condition ends in just those ways. The journal never decides that it has been met.

### Proposals
- Any voice may edit any proposal, and going back to an earlier wording is an edit like any other.
  Putting a wording forward isn't accepting it.
- A voice whose objection to a wording was answered or withdrawn is asked about that wording again.
  It's shown the latest of its objections that remain, with the answers.
- A voice that passes keeps its position. One that has passed on a wording, or said yes to it, isn't
  asked again until there's an edit or it types `revisit`, even if its objection gets a later
  answer.
- If a voice's latest reply to a proposal is an objection to an earlier wording, and isn't
  withdrawn, that's replayed first, with its answers, whenever the voice is asked about the
  proposal. A pass doesn't stop that.
- Wherever a voice's position is listed, so are all its remaining objections to that wording, or any
  words that came with its latest `agree` if it can live with it.

### Deciding and setting aside
- The writer may decide on several proposals. The journal announces each decision that lapses, in
  proposal order, and only another `/decide` restores it.
- An objector isn't asked for its last word if it has stood by its objection since the latest
  decision that's in force. If it's asked only because of that decision, the decided wording is
  replayed too, with its own question. That question goes when the decision lapses.
- A proposal that's set aside keeps its number, and an objection to it still reaches the voice that
  it was aimed at.
- A refused `/decide` or `/drop` gives the first of these reasons that applies:
  1. The number is missing or isn't 1 or more, words follow it, or there's no such proposal.
  2. The proposal is set aside or, for `/decide`, a decision on it is already in force.
  3. An objection is waiting. The voice of the oldest is named.
  4. For `/decide`, a voice is still to be asked about the current wording, for the first time or
     again. The first such is named, in the order that the voices were named.
- In the script and `/status`, DECIDED comes first and SET ASIDE last, each in proposal order and
  left out when empty. A decided proposal also stays under AGREED or REMAINING DISAGREEMENTS. One
  that's set aside leaves both, but objections to other lines stay, even those that grew out of it.

### Leaving, saving and long journals
- Leaving before the empty line after the names saves and prints nothing.
- While an objection is waiting, `/end` has to be typed twice. The end of the input ends at once.
- If a save fails, or something else has changed the file, the session prints its script and exits
  with 1.
- A file that isn't a sound journal, even an empty one, is left alone, and the exit code is 1.
- A file isn't sound if it has a decision or a setting aside in a voice's name or on an old wording,
  or a decision on a wording that some voice that was there hadn't been asked about. Nor is it if a
  voice is brought in by a voice or has a line before it joins, or if two names differ only in case
  by Unicode's default rules.
- A journal's length has no limit, but a turn's time grows with its square. With two voices it's
  about 0.01 s at 2,000 entries, 0.1 s at 8,000 and 2 s at 32,000. The number of voices matters too.
  With 12 voices and 8,000 unheard statements, `--script` takes from 0.6 s to 1.3 s, depending on
  the machine.
