# A Choir of One

This is a journal for when you're torn over a decision. You name a few inner voices, such as the
cautious one and the restless one, and write as each in turn. The journal replays one voice's line
to another, which agrees, objects or sets a condition. At the end it prints a script of the
conversation, with a summary of what was agreed and of the disagreements that remain.

It runs in a terminal, and reads and prints whole lines.

    stet release -o out/choir       # build it
    out/choir move.json             # begin a journal, or pick up where you left off
    out/choir move.json --script    # print its script
    out/choir                       # hold a session that isn't saved

The file is JSON, is saved after every entry, and is created so that only you can read it.

## An example
You'd usually type each line when you're asked for it, but this gives a whole session at once.

```sh
out/choir <<'END'
Should I move?
Cautious
Restless

We have no savings.
I'm wilting here.
propose Go in May.
condition Only once we've saved.
reword 1 Go once we've saved.
agree
agree
agree
object We have enough.
object Not for a bad month.
agree
stand
/end
END
```

Restless makes a proposal, and Cautious sets a condition. Restless rewords the proposal and agrees
to the condition, and then both accept the new wording. Next, Restless objects to Cautious's
opening. It grants Cautious's answer, but stands by its objection. The program prints each question
and the whole conversation, and ends with this summary:

```text
AGREED

[5] Restless rewords proposal 1:
  | Go once we've saved.
  Every voice can live with it.

REMAINING DISAGREEMENTS

[1] Cautious says:
  | We have no savings.
  [9] Restless objects to Cautious [1]:
    | We have enough.
```

## Holding a session
First type the decision, a name for each of two or more voices, and an empty line. Each voice then
gives its opening, which is whatever you type for it, even `pass`. From then on the journal says
whose turn it is, and what that voice can do:

    [3] Restless puts forward proposal 1:
      | Go in May.
    Cautious, can you live with proposal 1?
    (agree [WORDS], object WORDS, condition WORDS or pass)

| You can type | When |
|-|-|
| `agree [WORDS]`, `object WORDS`, `condition WORDS`, `pass` | A line is replayed to the voice. |
| `stand`, `withdraw` | The voice is asked about its own objection. |
| `propose WORDS`, `reword N WORDS`, `revisit N`, `say WORDS` | It's any turn after the openings. |
| `/decide N`, `/drop N`, `/join NAME`, `/status`, `/script`, `/help`, `/end` | You're speaking as yourself. |

`/help` says what each of these does. A condition counts as an objection. An objection is *waiting*
until it's withdrawn, or until another voice agrees, objects or sets a condition in answer. It waits
again if every such answer is withdrawn.

Once everything has been heard, each voice is offered the floor, and the session ends when they all
pass in a row. Whatever is still owed, you can leave by `/end`, or by ending the input.

### Bringing in another voice
`/join NAME` adds a voice that you left out, at any point after the setup, and in an old journal
too. It adds a line that's yours and no voice's, such as `[5] (You bring in Afraid.)`. A name that's
missing is refused, and so is one that a voice already has.

The newcomer gives its opening next, after any objection that's waiting and any voice that still
owes an opening. From then on it's a voice like the others, and counts as named last. It hears their
statements, and is asked about each proposal that isn't set aside. The others keep their positions,
but a proposal that was agreed is open again until the newcomer says yes. Each of your decisions
lapses, and you can `/decide` again once the newcomer has been asked.

Here and in the setup, a name is kept as you typed it, but it's compared without its capitals or its
invisible (default-ignorable) characters. Each run of white space counts as one space, and as none
at the ends, and i, I, ı and İ count as one letter. A name with nothing left is refused. Accents
still count, so `Φόβος` and `ΦΟΒΟΣ` are two names. An old journal keeps the names that it has.

### Closing the decision
`/decide N` records that you've chosen proposal N, whether or not your voices agree on it, and
`/drop N` sets it aside. Each adds a line that's yours and no voice's, such as
`[12] (You decide on proposal 2 [9].)`. Neither is allowed while an objection is waiting, and you
can't decide until every voice has been asked about the wording.

A decision changes no voice's position. The summary lists it under DECIDED, with the voices that
haven't said yes. A voice with a remaining objection to anything but a proposal is then asked
whether it stands by that. The decision is in force until it lapses, which it does if its proposal
is reworded or set aside, or gets a new objection or condition, or if a voice joins.

A proposal that's set aside is no longer put to any voice, and moves to SET ASIDE with each voice's
position. Any voice can bring it back by `reword` or `revisit`.

### What to watch for
- **`agree` with words is a yes, whatever the words say.** Only a few openings, such as
  `agree if …`, are refused. So `agree once we've saved` and `agree to disagree` can make a proposal
  agreed, or settle an objection. If it's a condition, begin with `condition`.
- **An edit ends an objection that has been answered.** Once a proposal is reworded, such an
  objection to the old wording no longer counts as a disagreement, even if its voice never gave way.
- **Ctrl-C prints no script.** A journal's file has every entry by then, but a session with no file
  is lost. Leave by `/end`.
- **A line from a terminal can have at most 3,000 bytes,** which is about 500 English words. A
  longer one is refused, since a Linux terminal shows all of a long line but keeps only its first
  4,095 bytes. Piped input has no limit. A cut can still go unnoticed in three ways:
  - You erase more than 1,094 bytes of a line that was cut, before you press Enter. One Ctrl-W can
    do that in text with no spaces.
  - Your terminal cuts lines at 3,000 bytes or fewer, as some on other systems do.
  - You type into another program that's piped to this one, as in `cat | out/choir`.

NOTES.md has the finer rules, such as the order of the questions and when an objection remains.

## What's proved
The proofs cover what the journal records, what it asks next, what it counts as agreed, decided or
remaining, and how some lines are worded. They begin once your line has been read as a move or a
command, and they end before anything is printed or saved. The next section lists the parts that
are only tested.

### Your words
- **No words are put in a voice's mouth.** A move is recorded just as it was given, for the voice
  whose turn it is, and a reply goes to the line that was asked about. A voice's line is shown with
  its own name and words.
- **Nothing that's recorded is changed or removed.** A move or a command that's refused changes
  nothing.
- **A move is refused only if** it doesn't suit the turn, names a proposal that doesn't exist, or
  rewords one to what it already says.
- **The script has every entry.** If an opening or an answer is owed next, it says that it stops
  early.

### Agreement
- **A proposal is agreed exactly when every voice has accepted its current wording,** and none has
  objected to it since its yes. An edit reopens it. The journal announces agreement after a yes that
  leaves the proposal agreed, and at no other time.
- **Silence never reads as a yes.** Under an open proposal, a voice that has accepted "can live with
  it", with any words that came with its yes. One that still objects has each objection quoted that
  it has neither withdrawn nor followed with a yes, and any other "hasn't decided".
- **Every proposal is counted, and so is every objection that remains.** A proposal counts as
  agreed, open or set aside, and also as decided while a decision on it is in force.

### Whose turn it is
- **No voice is passed over.** While an objection is waiting, each turn puts the oldest such one to
  another voice, or back to the objector once all the others have passed. No voice can reply to
  anything else, though it can still `say`, `propose`, `reword` or `revisit`. Only the objector can
  stand by it or withdraw it.
- **No opening is skipped.** Unless an objection is waiting, the first voice that owes an opening
  gives it next.
- **Voices that have avoided each other are brought together.** Lines are replayed in the order that
  NOTES.md gives, with a wording's author asked last. Where that leaves a choice, the journal picks
  a listener and a speaker with the fewest replies from the one to the other.
- **The floor doesn't open, and the session doesn't end by itself, while a voice has a line to
  hear.**

### Deciding and setting aside
- **A decision is in force only on a proposal's current wording,** which every voice was asked about
  before you decided, and which none has objected to since. It lapses exactly when the proposal is
  reworded, set aside or objected to, or a voice joins.
- **Your line is no voice's, and isn't a yes.** `/decide` and `/drop` each add one line, shown as
  "(You …)", and no voice gains or loses a yes or an objection. A decision is shown with "It is
  agreed." exactly when every voice has accepted it.
- **Neither `/decide` nor `/drop` gets past a waiting objection.** The only other refusals are for a
  proposal that doesn't exist or is set aside and, for `/decide`, one that's already decided or that
  a voice is still to be asked about.
- **No voice is asked about a proposal that's set aside,** until it's brought back. It may still be
  asked about an objection to it.
- **An objector gets the last word on a decision that's in force.** If its objection remains, and is
  to anything but a proposal, it has to stand by it or withdraw it before the floor opens or the
  session ends by itself.

### Joining
- **`/join` adds one voice, named last, and one line, which is no voice's.** No voice gains or loses
  a yes or an objection, and the others have the same lines to reply to as before. No voice has a
  line from before it joined.
- **No two voices have the very same name,** and once `/join` has read a name, it refuses it exactly
  when it's taken.

## What's only tested
The rules above rely on these parts too, and no proof covers them.

- **Reading what you type is only tested.** That includes getting a whole line from the terminal or
  refusing one that's too long, and reading it as a move, a command, a number or a name. It also
  includes refusing `agree if …`, and never reading an opening as a move.
- **So is the comparing of names.** That means which spellings count as one name, the setup's check
  for a name that's taken, and the refusal of an invisible one.
- **So are the finer points of whose turn it is.** Those are how a tie between pairings is broken,
  who gets the floor, that an objector is asked after an answer whether it stands by its objection,
  and just when it's given the last word on a decision.
- **So is printing.** Where a rule above says how a line is worded, that's proved, but not that the
  line reaches the screen in the right place. Tests alone cover the prompts, the news after an
  entry, the reason given for a refusal, and the wording between a voice's name and its words, such
  as "agrees with". The same goes for the order of the script, what's listed under each heading of
  its summary, and that a voice's objections are listed oldest first.
- **So is the running of a session.** The tests cover the setup and the commands, that each turn is
  put to the right voice until there are none, and that a session can always be brought to its end,
  even from a file that was edited by hand.
- **So is saving.** The tests check that an entry is saved before anything more is said, that a
  journal reads back as it was, and that a kill, a power cut or a failing disk leaves the old
  journal or the new one. They also check that two sessions don't write over each other, and that
  one that can't save prints its script.
- **It isn't proved that the program never crashes.**

The main test plays generated sessions, and compares each turn, what the prompts and the news say
about the voices, and the script with a separate model of the rules, in src/model.tests. To check it
all, run `stet prove --thorough` and then `stet test --thorough --scripts`.

## What's checked as it runs
Each time a file is opened, the program checks that it's a sound journal, and at each save, that
nothing else has changed it.

It also checks that each new entry fits the conversation before it. For example, a decision has to
be on a current wording that every voice was asked about, a voice has to have joined before its
line, and a newcomer's name has to differ from the others by more than its capitals.
