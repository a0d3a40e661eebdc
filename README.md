# A Choir of One

A journal for when you're torn. You name a few inner voices and write as each in turn. The journal
replays one voice's line to another, which agrees, objects or sets a condition, and it ends with a
script of the conversation, what was agreed and the disagreements that remain.

    stet release -o out/choir       # build it
    out/choir move.json             # begin a journal, or pick up where you left off
    out/choir move.json --script    # print its script
    out/choir                       # hold a session that isn't saved

The file is JSON, is saved after every entry, and is created so that only you can read it.

## A session
Type the decision, a name for each voice, an empty line, and an opening line for each voice. From
then on the journal says whose turn it is:

    [3] Restless puts forward proposal 1:
      | Go in May.
    Cautious, can you live with proposal 1?
    (agree [WORDS], object WORDS, condition WORDS or pass)

| Type | When |
|-|-|
| `agree [WORDS]`, `object WORDS`, `condition WORDS`, `pass` | a line is replayed to the voice |
| `stand`, `withdraw` | the voice is asked about its own objection |
| `propose WORDS`, `reword N WORDS`, `revisit N`, `say WORDS` | on any turn after the openings |
| `/decide N`, `/drop N`, `/join NAME`, `/status`, `/script`, `/help`, `/end` | you're speaking as yourself |

The session ends when everything has been heard and each voice in a row has nothing to add, or at
`/end`, or at the end of the input. Here's a short one to try:

    out/choir <<'END'
    Should I move?
    Cautious
    Restless

    We have no savings.
    I'm wilting here.
    propose Go in May.
    condition Only once we've saved.
    reword 1 Go once we've saved.
    agree
    agree
    agree
    /end
    END

Two things to watch for:
- **`agree` with words is a yes, whatever the words say.** Only a few openings, such as
  `agree if …`, are refused. So `agree once we've saved` and `agree to disagree` can make a proposal
  agreed, or settle an objection. If it's a condition, begin with `condition`.
- **Ctrl-C prints no script.** A FILE has every entry by then, but a session with none is lost.
  Leave by `/end`.

## Bringing in another voice
`/join NAME` adds a voice that you left out, at any point after the setup, and in an old journal
too. It adds a line that's yours and no voice's, such as `[5] (You bring in Afraid.)`. A name that's
missing is refused, and so is one that a voice already has, whatever its capitals.

The newcomer gives its opening next, after any objection that's waiting for an answer and any voice
that still owes one. From then on it's a voice like the others, and counts as named last. They keep
their positions, but it hasn't been asked about anything yet, so:
- **A proposal that was agreed is open again,** until the newcomer says yes.
- **Each decision that stands lapses.** You can `/decide` again once the newcomer has been asked.

## Closing the decision
`/decide N` records that you've chosen proposal N, whether or not your voices agree on it, and
`/drop N` sets it aside. Each adds a line that's yours and no voice's, such as
`[12] (You decide on proposal 2 [9].)`. Neither is allowed while an objection has no answer, and you
can't decide until every voice has been asked about the wording.

- **A decision** changes no voice's position. The script lists it under DECIDED, with the voices
  that haven't said yes. A voice with a remaining objection to anything but a proposal is then asked
  whether that still stands. The decision lapses if its proposal is reworded or set aside, or gets a
  new objection or condition, or if a voice joins.
- **A proposal that's set aside** is no longer put to any voice, and moves to SET ASIDE with each
  voice's position. Any voice can bring it back by `reword` or `revisit`.

## What's proved
The proofs are about calls that return. That none crashes is only tested.

- **No words are put in a voice's mouth.** A move is recorded for the voice whose turn it is, with
  that move's words and no others. A reply is the one that was given, to the line that was asked
  about. A voice's quoted line begins with its own name, and ends with its words, or with its
  heading if it has none. Reading a typed line as a move, including refusing `agree if …`, and the
  rest of a heading, such as "agrees with", are only tested.
- **A proposal is agreed exactly when every voice has accepted its current wording,** and hasn't
  objected or set a condition since. An edit reopens it. The news after an `agree` to a proposal
  calls it agreed exactly then, and no other entry brings that news. The line for a voice under an
  open proposal says "can live with it" if it has accepted, with any words that came with its yes,
  quotes its objection if one stands, and otherwise says "hasn't decided". Putting those lines
  together, quoting the yeses under an agreed proposal, and printing them are only tested.
- **No voice is passed over.** While an objection or a condition has no answer, the next turn puts
  the oldest such one to another voice, or goes to the objector once all the others have passed, and
  no voice can reply to anything else. Only another voice can answer it, and only its own voice can
  stand by it or withdraw it.
- **The most avoided pairing is chosen.** Whenever a voice is asked to reply, that pairing is due,
  no other that's due comes earlier in the order in NOTES.md, and none in the same place has had
  fewer replies. The floor doesn't open, and the session doesn't end by itself, while one is due.
  src/due.stet says what's due. Ties, when an answered objector is asked whether it stands, and who
  gets the floor are only tested.
- **No opening is skipped.** Unless an objection is waiting, the next turn is the opening of the
  first voice that has made no statement, if there is one.
- **The script has every entry,** and says that it stops early if an opening or an answer is owed
  next. The proposals that are picked as decided, agreed or set aside, and the proposals and
  objections that are picked as remaining, are exactly the right ones. The order of the entries and
  the proposals, and writing what was picked under its heading, are only tested.
- **A move is refused only if it doesn't suit the turn,** names no proposal, or rewords one to what
  it already says. A refused move changes nothing, and no move changes or removes an earlier entry.
- **A decision stands only on a proposal's current wording,** which every voice was asked about
  before you decided, and which none has objected to since. It stands until the proposal is
  reworded or set aside, or gets an objection or a condition, or a voice joins, and is found to have
  lapsed exactly then. Printing that news, and its order, are only tested.
- **Your line is no voice's, and isn't a yes.** `/decide` and `/drop` each add one line, which has
  no voice, is shown as "(You …)", and adds or takes away no voice's yes or objection. A decision's
  wording is followed by "It is agreed." exactly when every voice has accepted it. Listing the names
  of those that haven't is only tested.
- **Neither command gets past a voice that's waiting.** Each is refused exactly when there's no such
  proposal, it's set aside or an objection has no answer, and `/decide` also when its decision
  stands or a voice is still to be asked. A refusal changes nothing. Reading the number, and which
  reason and voice are given, are only tested.
- **No voice is asked to reply to a wording that's set aside,** until it's brought back.
- **No last word is skipped.** The floor doesn't open, and the session doesn't end by itself, while
  a voice has a remaining objection, other than to a proposal, that it hasn't stood by since the
  latest decision that stands. When it's asked, and in what words, are only tested.
- **`/join` adds one voice, named last, and one line, which is no voice's.** Every earlier line
  keeps its number, its voice and its words. No voice gains or loses a yes or an objection, and the
  lines that the others are due to reply to stay the same. A name is refused exactly when a voice
  has it, and that changes nothing. Reading the name, and refusing one that's missing, are only
  tested.
- **No two voices share a name, and none has a line from before it joined,** in any journal, whether
  it's new or picked up again. Each arrival in it names one of its voices. Names are compared by the
  library's `unicode.name_key`. That it ignores capitals is only tested, and so is that a file reads
  back with every line and voice that was saved.

## What's only tested
- Each turn, what the prompts and the news say about the voices, and the script, in generated
  sessions that are compared with a separate model of the rules.
- That a session can always be brought to its end, even from a file that was edited by hand.
- The terminal: the setup, the commands, that it puts each turn to the right voice and goes on until
  there are none, that an opening is never read as a move, that a line too long for the terminal is
  refused, and that an entry is saved before anything more is said.
- Saving: a journal reads back as it was, and a kill, a power cut or a failing disk leaves the old
  journal or the new one. Two sessions don't write over each other, and one that can't save prints
  its script.

## What's checked as it runs
- That a file is a sound journal, each time it's opened, and that nothing else has changed it, at
  each save.
- That each new entry fits the conversation before it. That includes a decision's being on a current
  wording that every voice was asked about, a voice's having joined before its line, and a
  newcomer's name being free.
