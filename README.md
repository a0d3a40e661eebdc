# A Choir of One

A journal for when you're torn. You name a few inner voices and write as each in turn. The journal
replays one voice's line to another, which agrees, objects or sets a condition, and it ends with a
script of the conversation, what was agreed and the disagreements that remain.

    stet release -o out/choir       # build it
    out/choir move.json             # begin a journal, or pick up where you left off
    out/choir move.json --script    # print its script
    out/choir                       # hold a session that isn't saved

The file is JSON, is saved after every entry, and is created so that only you can read it.

## A session
Type the decision, a name for each voice, an empty line, and an opening line for each voice. From
then on the journal says whose turn it is:

    [3] Restless puts forward proposal 1:
      | Go in May.
    Cautious, can you live with proposal 1?
    (agree [WORDS], object WORDS, condition WORDS or pass)

| Type | When |
|-|-|
| `agree [WORDS]`, `object WORDS`, `condition WORDS`, `pass` | a line is replayed to the voice |
| `stand`, `withdraw` | the voice is asked about its own objection |
| `propose WORDS`, `reword N WORDS`, `revisit N`, `say WORDS` | on any turn after the openings |
| `/decide N`, `/drop N`, `/join NAME`, `/status`, `/script`, `/help`, `/end` | you're speaking as yourself |

The session ends when everything has been heard and each voice in a row has nothing to add, or at
`/end`, or at the end of the input. Here's a short one to try:

    out/choir <<'END'
    Should I move?
    Cautious
    Restless

    We have no savings.
    I'm wilting here.
    propose Go in May.
    condition Only once we've saved.
    reword 1 Go once we've saved.
    agree
    agree
    agree
    /end
    END

Three things to watch for:
- **`agree` with words is a yes, whatever the words say.** Only a few openings, such as
  `agree if …`, are refused. So `agree once we've saved` and `agree to disagree` can make a proposal
  agreed, or settle an objection. If it's a condition, begin with `condition`.
- **Ctrl-C prints no script.** A FILE has every entry by then, but a session with none is lost.
  Leave by `/end`.
- **A line from a terminal can have at most 3,000 bytes,** which is about 500 English words. A
  longer one is refused, since a Linux terminal shows all of a long line but keeps only its first
  4,095 bytes. Piped input has no limit. A cut can still go unnoticed if:
  - you erase more than 1,094 bytes of a line that was cut, before you press Enter. One Ctrl-W can
    do that in text with no spaces.
  - your terminal cuts lines at 3,000 bytes or fewer, as some on other systems do.
  - you type into another program that's piped to this one, as in `cat | out/choir`.

## Bringing in another voice
`/join NAME` adds a voice that you left out, at any point after the setup, and in an old journal
too. It adds a line that's yours and no voice's, such as `[5] (You bring in Afraid.)`. A name that's
missing is refused, and so is one that a voice already has.

Here and in the setup, a name is kept as you typed it, but it's compared without its capitals or its
invisible (default-ignorable) characters. Each run of white space counts as one space, and as none
at the ends, and i, I, ı and İ count as one letter. A name with nothing left is refused. Accents
still count, so `Φόβος` and `ΦΟΒΟΣ` are two names. An old journal keeps the names that it has.

The newcomer gives its opening next, after any objection that's waiting for an answer and any voice
that still owes one. From then on it's a voice like the others, and counts as named last. They keep
their positions, but it hasn't been asked about anything yet, so:
- **A proposal that was agreed is open again,** until the newcomer says yes.
- **Each decision that stands lapses.** You can `/decide` again once the newcomer has been asked.

## Closing the decision
`/decide N` records that you've chosen proposal N, whether or not your voices agree on it, and
`/drop N` sets it aside. Each adds a line that's yours and no voice's, such as
`[12] (You decide on proposal 2 [9].)`. Neither is allowed while an objection has no answer, and you
can't decide until every voice has been asked about the wording.

- **A decision** changes no voice's position. The script lists it under DECIDED, with the voices
  that haven't said yes. A voice with a remaining objection to anything but a proposal is then asked
  whether that still stands. The decision lapses if its proposal is reworded or set aside, or gets a
  new objection or condition, or if a voice joins.
- **A proposal that's set aside** is no longer put to any voice, and moves to SET ASIDE with each
  voice's position. Any voice can bring it back by `reword` or `revisit`.

## What's proved
The proofs cover what the journal records, what it asks next, and what it counts as agreed, decided
or remaining. For every rule below, these parts are only tested:
- **Reading what you type** as a move, a command, a number or a name. That includes refusing
  `agree if …`, and getting a whole line from the terminal.
- **Printing.** Where a rule says how a line is worded, that's proved, but not that it reaches the
  screen in the right place. So the prompts, the reason given for a refusal, the order of the script
  and what's listed under each of its closing headings are only tested.
- **Saving the journal and reading it back.**
- **That the program doesn't crash.**

Here a condition counts as an objection. An objection is *waiting* until it's withdrawn, or another
voice agrees, objects or sets a condition in answer. It waits again if every such answer is
withdrawn. Whatever is still owed, you can leave by `/end`.

### Your words
- **No words are put in a voice's mouth.** A move is recorded just as it was given, for the voice
  whose turn it is, and a reply goes to the line that was asked about. A voice's line is shown with
  its own name and words. The wording between them, such as "agrees with", is only tested.
- **Nothing that's recorded is changed or removed.** A move or a command that's refused changes
  nothing.
- **A move is refused only if** it doesn't suit the turn, names a proposal that doesn't exist, or
  rewords one to what it already says.
- **The script has every entry.** If an opening or an answer is owed next, it says that it stops
  early.

### Agreement
- **A proposal is agreed exactly when every voice has accepted its current wording,** and none has
  objected to it since its yes. An edit reopens it. The journal announces agreement after a yes that
  leaves the proposal agreed, and at no other time.
- **Silence never reads as a yes.** Under an open proposal, a voice that has accepted "can live with
  it", with any words that came with its yes. One that still objects has each objection quoted that
  it has neither withdrawn nor followed with a yes, and any other "hasn't decided". That they're
  listed oldest first is only tested.
- **Every proposal is counted, and so is every objection that remains.** A proposal counts as
  agreed, open or set aside, and also as decided while its decision stands. NOTES.md says when an
  objection remains. One that has an answer no longer does once its proposal is reworded, even if
  its voice never gave way.

### Whose turn it is
- **No voice is passed over.** While an objection is waiting, each turn puts the oldest such one to
  another voice, or back to the objector once all the others have passed. No voice can reply to
  anything else, though it can still `say`, `propose`, `reword` or `revisit`. Only the objector can
  stand by it or withdraw it.
- **No opening is skipped.** Unless an objection is waiting, the first voice that owes an opening
  gives it next.
- **Voices that have avoided each other are brought together.** Lines are replayed in the order that
  NOTES.md gives, with a wording's author asked last. Where that leaves a choice, the journal picks
  the listener and speaker with the fewest replies from the one to the other. Ties are only tested.
- **The floor doesn't open, and the session doesn't end by itself, while a voice has a line to
  hear.** Who gets the floor, and that an objector is asked whether it stands after an answer, are
  only tested.

### Deciding and setting aside
- **A decision stands only on a proposal's current wording,** which every voice was asked about
  before you decided, and which none has objected to since. It lapses exactly when the proposal is
  reworded, set aside or objected to, or a voice joins.
- **Your line is no voice's, and isn't a yes.** `/decide` and `/drop` each add one line, shown as
  "(You …)", and no voice gains or loses a yes or an objection. A decision is shown with "It is
  agreed." exactly when every voice has accepted it.
- **Neither `/decide` nor `/drop` gets past a waiting objection.** The only other refusals are for a
  proposal that doesn't exist or is set aside and, for `/decide`, one that's already decided or that
  a voice is still to be asked about.
- **No voice is asked about a proposal that's set aside,** until it's brought back. It may still be
  asked about an objection to it.
- **An objector gets the last word on a decision.** If its objection remains, and is to anything but
  a proposal, it has to stand by it or withdraw it before the floor opens or the session ends by
  itself. Just when it's asked is only tested.

### Joining
- **`/join` adds one voice, named last, and one line, which is no voice's.** No voice gains or loses
  a yes or an objection, and the others have the same lines to reply to as before. No voice has a
  line from before it joined.
- **No two voices have the very same name,** and once `/join` has read a name, it refuses it exactly
  when it's taken. Which spellings count as one name is only tested, and so are the setup's check
  and the refusal of an invisible name.

## What's only tested
- Each turn, what the prompts and the news say about the voices, and the script, in generated
  sessions that are compared with a separate model of the rules.
- That a session can always be brought to its end, even from a file that was edited by hand.
- The terminal: the setup, the commands, that it puts each turn to the right voice and goes on until
  there are none, that an opening is never read as a move, that a line too long for the terminal is
  refused, and that an entry is saved before anything more is said.
- Saving: a journal reads back as it was, and a kill, a power cut or a failing disk leaves the old
  journal or the new one. Two sessions don't write over each other, and one that can't save prints
  its script.

## What's checked as it runs
- That a file is a sound journal, each time it's opened, and that nothing else has changed it, at
  each save.
- That each new entry fits the conversation before it. That includes a decision's being on a current
  wording that every voice was asked about, a voice's having joined before its line, and a
  newcomer's name differing from the others by more than its capitals.
