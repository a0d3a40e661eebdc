# A Choir of One

A journal for when you're torn. You name a few inner voices and write as each in turn. The journal
replays one voice's line to another, which agrees, objects or sets a condition, and it ends with a
script of the conversation, what was agreed and the disagreements that remain.

    stet release -o out/choir       # build it
    out/choir move.json             # begin a journal, or pick up where you left off
    out/choir move.json --script    # print its script
    out/choir                       # hold a session that isn't saved

The file is JSON, is saved after every entry, and is created so that only you can read it.

## A session
Type the decision, a name for each voice, an empty line, and an opening line for each voice. From
then on the journal says whose turn it is:

    [3] Restless puts forward proposal 1:
      | Go in May.
    Cautious, can you live with proposal 1?
    (agree [WORDS], object WORDS, condition WORDS or pass)

| Type | When |
|-|-|
| `agree [WORDS]`, `object WORDS`, `condition WORDS`, `pass` | a line is replayed to the voice |
| `stand`, `withdraw` | the voice is asked about its own objection |
| `propose WORDS`, `reword N WORDS`, `revisit N`, `say WORDS` | on any turn after the openings |
| `/status`, `/script`, `/help`, `/end` | you're speaking as yourself |

The session ends when everything has been heard and each voice in a row has nothing to add, or at
`/end`, or at the end of the input. Here's a short one to try:

    out/choir <<'END'
    Should I move?
    Cautious
    Restless

    We have no savings.
    I'm wilting here.
    propose Go in May.
    condition Only once we've saved.
    reword 1 Go once we've saved.
    agree
    agree
    agree
    /end
    END

## What's proved
- **No words are put in a voice's mouth.** A move is recorded for the voice whose turn it is, with
  that move's words and no others. A reply is the one that was given, to the line that was asked
  about. Reading a typed line as a move, and printing the words under the right name, are only
  tested.
- **A proposal is agreed exactly when every voice has accepted its current wording,** and hasn't
  objected or set a condition since. An edit reopens it.
- **No voice is passed over.** While an objection or a condition has no answer, the next turn puts
  the oldest such one to another voice, or goes to the objector, and no voice can reply to anything
  else. Only another voice can answer it, and only its own voice can withdraw it.
- **The most avoided pairing is chosen** from those that are due. Finding which are due, and
  counting the replies, are only tested.
- **A move never changes or removes an earlier entry,** and a refused move changes nothing.

## What's only tested
- The prompts and the script, including that it has every line and every remaining disagreement.
  Generated sessions are compared with a separate model of the rules.
- That every move that fits its turn is accepted, and a session can always be brought to its end.
- Saving: a kill, a power cut or a failing disk leaves the old journal or the new one, and two
  sessions don't write over each other. That a file is a sound journal is checked each time it's
  opened.
