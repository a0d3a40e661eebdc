# Notes

## Rules that must always hold
1. The journal never puts words in my voices' mouths. Whatever it shows as a voice's words, I typed
   as that voice, and silence never counts as a yes.
2. A proposal is agreed only when every voice has accepted its current wording. Editing it reopens
   the question.
3. No voice is passed over while its objection has no answer that still stands.
4. The journal brings together the voices that have been avoiding each other.
5. The script has the whole conversation, and hides no disagreement that remains. Its summary shows
   every objection to a current wording that its voice has neither withdrawn nor followed with a
   yes.
6. Nothing that I wrote is changed or lost afterward.
7. A decision stands only on a proposal's current wording, which every voice was asked about before
   I decided, and which none has objected to since.
8. My decision is never shown as a voice's words or as its yes, and hides no objection.
9. Neither `/decide` nor `/drop` gets past a voice that's waiting for an answer, and nothing that I
   set aside is lost.
10. When a voice joins, every earlier line keeps its number, its voice and its words.
11. No voice is given a name that another has, and every old journal still opens, whatever its
    names.
12. A journal that's picked up again has every voice that joined, and no line in a voice's name from
    before it joined.
13. A pasted line is kept whole or refused, within README.md's limit.

## Other rules
- There are at least two voices. More can join once the openings begin, and none leaves. A voice
  can't pass on its opening: whatever it types there, even `pass`, is its opening line.
- A name that's typed is compared as README.md says. In the setup, an invisible name is refused as a
  line that needs words, and doesn't end the list. After `/join` it counts as missing.
- `/join NAME` adds a voice, which counts as named last. NAME is the rest of the line. It's refused,
  and nothing is recorded, if it's missing or taken, or if it begins with `/`, as no name in the
  setup can.
- A newcomer opens once no objection is waiting. Until then it can be asked to answer one, like any
  other voice, and if it uses `say` on that turn, that line is its opening.
- A newcomer hears the others' statements, and is asked about each proposal that isn't set aside, so
  one that was agreed is open until it says yes. The other voices keep their positions, and aren't
  asked again what they've answered.
- Leaving before the empty line after the names saves and prints nothing.
- The journal asks in this order: an unanswered objection, oldest first; a missing opening; an
  objection that the voice it was aimed at hasn't heard; whether an objection still stands, after an
  answer or a decision, newest first; the proposals that aren't set aside, in order; statements that
  a voice hasn't heard; and last the open floor.
- A pairing is more avoided the fewer times the listener has replied to the speaker. A pass isn't a
  reply. In a tie an objection goes to the voice that it was aimed at, and otherwise the older line
  and the voice that was named first win.
- A condition counts as an objection, and ends in the same ways. The journal never decides that it
  has been met. One on a proposal isn't ended by another voice's agreement. One on anything else
  ends when the voice that it was aimed at agrees with it, and its own voice isn't asked again.
- Any other voice's agreement, objection or condition answers an objection. A pass, a statement, a
  proposal or an edit doesn't. If everyone passes, the objector withdraws it, or stands by it and
  has it go around again.
- A withdrawn answer counts as never given, except in the script's conversation and in how often
  voices have replied to each other. It isn't replayed among the answers, and its voice can be asked
  again. An objection that's left with no answer waits again, unless it's withdrawn itself, even if
  its proposal has since been edited, agreed, decided on or set aside. It goes to each other voice
  that hasn't passed on it since it was made or last stood by.
- An objection to anything but a proposal remains a disagreement until it's withdrawn, the line that
  it's about is withdrawn, or the voice that it was aimed at agrees with it. Each one to a current
  wording remains until it's withdrawn or its voice says yes to that wording. Any other remains only
  while it's waiting for an answer.
- Wherever a voice's position is listed, so are all its remaining objections to that wording, oldest
  first. A voice that's asked again is shown the latest of them, with its answers.
- Putting a wording forward isn't accepting it, and its author is asked about it last. A voice whose
  objection to it was answered or withdrawn is asked again. A voice that passes keeps its position.
  One that has passed on a wording, or said yes to it, isn't asked again until there's an edit or it
  types `revisit`, even if its objection gets a later answer.
- If a voice's latest reply to a proposal is an objection to an earlier wording, and isn't
  withdrawn, that's replayed first, with its answers, whenever the voice is asked about the
  proposal. A pass isn't a reply, so it doesn't stop that.
- Any voice may edit any proposal. Going back to an earlier wording is an edit like any other, and
  an edit that changes nothing is refused.
- `agree` followed by "if", "only if", "but only", "unless", "provided" or "as long as" is refused,
  since it's probably a condition. Only the letters count, in either case, so `agree (If, say, …)`
  is refused too. A condition that's worded any other way is recorded as the `agree` that was typed.
- Wherever the journal says that a voice can live with a proposal, it quotes any words that came
  with that voice's latest `agree`.
- `/decide N`, `/drop N` and `/join NAME` each add a numbered line that's the writer's, and that
  nobody replies to. The next turn is chosen afresh, and the floor's round restarts after the last
  voice that wrote. The floor's prompt offers the first two while some proposal is neither decided
  nor set aside.
- The writer may decide on several proposals, agreed or not, and no voice's position changes. A
  decision lapses when its proposal is reworded or set aside, or gets a new objection or condition,
  or when a voice joins. The journal says so of each, in proposal order, and only another `/decide`
  restores it.
- Each remaining objection, other than one to a proposal, goes back to its voice, unless that voice
  has stood by it since the latest decision that stands. If it's asked only because of that
  decision, the decided wording is replayed too, with its own question. That question goes when the
  decision lapses, as it does at a `/join`.
- No voice is asked about a proposal that's set aside. It keeps its number and every voice's
  position, and any voice brings it back by `reword` or `revisit`. An objection to it still reaches
  the voice that it was aimed at.
- A refused `/decide` or `/drop` records nothing, and gives the first of these that applies:
  1. The number is missing or isn't 1 or more, words follow it, or there's no such proposal.
  2. The proposal is set aside or, for `/decide`, its decision already stands.
  3. An objection or a condition is unanswered. The voice of the oldest is named.
  4. For `/decide`, a voice is still to be asked about the current wording, for the first time or
     again. The first such is named, in the order that the voices were named.
- In the script and `/status`, DECIDED comes first and SET ASIDE last, each in proposal order and
  left out when empty. A decided proposal also stays under AGREED or REMAINING DISAGREEMENTS. One
  that's set aside leaves both, but objections to other lines stay, even those that grew out of it.
- Words lose the space around them and nothing else. A line that isn't UTF-8, or has a control
  character other than a tab, is refused. A line that begins with `/` is always a command.
- A line that arrives from a terminal with more than 3,000 bytes is refused. Its ending doesn't
  count, and nor does a byte-order mark at the start of the input.
- With an objection unanswered, `/end` has to be typed twice. The end of the input ends at once.
- If a save fails, or something else has changed the file, the session prints its script, so that no
  words are lost, and exits with 1. A file that isn't a sound journal, even an empty one, is left
  alone, and the exit code is 1.
- A file isn't sound if it has a decision or a setting aside in a voice's name or on an old wording,
  or a decision on a wording that some voice that was there hadn't been asked about. Nor is it if a
  voice is brought in by a voice or has a line before it joins, or if two names differ only in case
  by Unicode's default rules. Other names that would be refused if typed stay as separate voices.
- A journal's length has no limit, but a turn's time grows with its square: about 0.01 s at 2,000
  entries, 0.1 s at 8,000 and 2 s at 32,000.
