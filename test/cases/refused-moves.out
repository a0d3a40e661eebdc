This session won't be saved. To keep a journal, run: choir FILE

What are you torn about?

Who in you has a say? Name a voice on each line, such as Cautious or Restless.
Leave a line empty when they're all here.

Cautious, where do you stand? Write a line in your own words.

Restless, where do you stand? Write a line in your own words.

[1] Cautious says:
  | We have no savings.
Restless, you haven't replied to Cautious yet. What do you say to that?
(agree [WORDS], object WORDS, condition WORDS or pass)

Nobody has accepted this wording of proposal 1 yet. Every voice will be asked.

[3] Restless puts forward proposal 1:
  | Go in May.
Cautious, can you live with proposal 1?
(agree [WORDS], object WORDS, condition WORDS or pass)
Begin with a word that says what this voice is doing. Nothing was recorded. Try again, or /help.
That needs some words. Nothing was recorded. Try again, or /help.
That sounds like a condition. If it is, begin with: condition Nothing was recorded. Try again, or /help.
That move takes no words, and they'd be lost. Nothing was recorded. Try again, or /help.
That isn't one of this turn's choices. Nothing was recorded. Try again, or /help.
That's the proposal's wording already. Nothing was recorded. Try again, or /help.
That line has a control character in it, perhaps from an arrow key. Nothing was recorded. Try again, or /help.

[3] Restless puts forward proposal 1:
  | Go in May.
  [4] Cautious objects to proposal 1 [3]:
    | Too dear.
Restless, Cautious is waiting for an answer. What do you say to Cautious?
(agree [WORDS], object WORDS, condition WORDS or pass; you can first reword 1 WORDS)
Cautious is still waiting for an answer. Type /end again to end all the same.

[3] Restless puts forward proposal 1:
  | Go in May.
  [4] Cautious objects to proposal 1 [3]:
    | Too dear.
Restless, Cautious is waiting for an answer. What do you say to Cautious?
(agree [WORDS], object WORDS, condition WORDS or pass; you can first reword 1 WORDS)

A CHOIR OF ONE
Should I move?
Voices: Cautious, Restless

THE CONVERSATION

[1] Cautious says:
  | We have no savings.

[2] Restless says:
  | I'm wilting here.

[3] Restless puts forward proposal 1:
  | Go in May.

[4] Cautious objects to proposal 1 [3]:
  | Too dear.

[5] Restless says:
  | Look, a bird.

(It stops here, with more still to be heard.)

AGREED

Nothing.

REMAINING DISAGREEMENTS

[3] Restless puts forward proposal 1:
  | Go in May.
  [4] Cautious objects to proposal 1 [3]:
    | Too dear.
    Nobody has answered this.
  Restless hasn't decided.

[3] Restless puts forward proposal 1:
  | Go in May.
  [4] Cautious objects to proposal 1 [3]:
    | Too dear.
Restless, Cautious is waiting for an answer. What do you say to Cautious?
(agree [WORDS], object WORDS, condition WORDS or pass; you can first reword 1 WORDS)
Cautious is still waiting for an answer. Type /end again to end all the same.

A CHOIR OF ONE
Should I move?
Voices: Cautious, Restless

THE CONVERSATION

[1] Cautious says:
  | We have no savings.

[2] Restless says:
  | I'm wilting here.

[3] Restless puts forward proposal 1:
  | Go in May.

[4] Cautious objects to proposal 1 [3]:
  | Too dear.

[5] Restless says:
  | Look, a bird.

(It stops here, with more still to be heard.)

AGREED

Nothing.

REMAINING DISAGREEMENTS

[3] Restless puts forward proposal 1:
  | Go in May.
  [4] Cautious objects to proposal 1 [3]:
    | Too dear.
    Nobody has answered this.
  Restless hasn't decided.
