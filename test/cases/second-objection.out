This session won't be saved. To keep a journal, run: choir FILE

What are you torn about?

Who in you has a say? Name a voice on each line, such as Cautious or Restless.
Leave a line empty when they're all here.

Cautious, where do you stand? Write a line in your own words.

Restless, where do you stand? Write a line in your own words.

[1] Cautious says:
  | We have no savings.
Restless, you haven't replied to Cautious yet. What do you say to that?
(agree [WORDS], object WORDS, condition WORDS or pass)

Nobody has accepted this wording of proposal 1 yet. Every voice will be asked.

[3] Restless puts forward proposal 1:
  | Go in May.
Cautious, can you live with proposal 1?
(agree [WORDS], object WORDS, condition WORDS or pass)

[3] Restless puts forward proposal 1:
  | Go in May.
  [4] Cautious objects to proposal 1 [3]:
    | Too dear.
Restless, Cautious is waiting for an answer. What do you say to Cautious?
(agree [WORDS], object WORDS, condition WORDS or pass; you can first reword 1 WORDS)

[3] Restless puts forward proposal 1:
  | Go in May.
  [4] Cautious objects to proposal 1 [3]:
    | Too dear.
    [5] Restless agrees with Cautious [4]:
      | It is, a bit.
Cautious, you've been answered. Can you live with proposal 1 now?
(agree [WORDS], object WORDS, condition WORDS or pass to stay as you are)

[3] Restless puts forward proposal 1:
  | Go in May.
  [6] Cautious sets a condition for proposal 1 [3]:
    | Only if it's near Mum.
Restless, Cautious is waiting for an answer. What do you say to Cautious?
(agree [WORDS], object WORDS, condition WORDS or pass; you can first reword 1 WORDS)

AGREED

Nothing.

REMAINING DISAGREEMENTS

[3] Restless puts forward proposal 1:
  | Go in May.
  [4] Cautious objects to proposal 1 [3]:
    | Too dear.
  [6] Cautious sets a condition for proposal 1 [3]:
    | Only if it's near Mum.
    Nobody has answered this.
  Restless hasn't decided.

[3] Restless puts forward proposal 1:
  | Go in May.
  [6] Cautious sets a condition for proposal 1 [3]:
    | Only if it's near Mum.
Restless, Cautious is waiting for an answer. What do you say to Cautious?
(agree [WORDS], object WORDS, condition WORDS or pass; you can first reword 1 WORDS)

[6] Cautious sets a condition for proposal 1 [3]:
  | Only if it's near Mum.
Cautious, nobody has answered you, and we won't move on without you. Do you stand by it?
(stand or withdraw)

[3] Restless puts forward proposal 1:
  | Go in May.
  [4] Cautious objects to proposal 1 [3]:
    | Too dear.
    [5] Restless agrees with Cautious [4]:
      | It is, a bit.
Cautious, you've been answered. Can you live with proposal 1 now?
(agree [WORDS], object WORDS, condition WORDS or pass to stay as you are)

AGREED

Nothing.

REMAINING DISAGREEMENTS

[3] Restless puts forward proposal 1:
  | Go in May.
  [4] Cautious objects to proposal 1 [3]:
    | Too dear.
  Restless hasn't decided.

[3] Restless puts forward proposal 1:
  | Go in May.
  [4] Cautious objects to proposal 1 [3]:
    | Too dear.
    [5] Restless agrees with Cautious [4]:
      | It is, a bit.
Cautious, you've been answered. Can you live with proposal 1 now?
(agree [WORDS], object WORDS, condition WORDS or pass to stay as you are)

[3] Restless puts forward proposal 1:
  | Go in May.
  Cautious can live with it.
  Restless hasn't decided.
Restless, these are your words. Can you live with them yourself?
(agree [WORDS], object WORDS, condition WORDS or pass)

A CHOIR OF ONE
Should I move?
Voices: Cautious, Restless

THE CONVERSATION

[1] Cautious says:
  | We have no savings.

[2] Restless says:
  | I'm wilting here.

[3] Restless puts forward proposal 1:
  | Go in May.

[4] Cautious objects to proposal 1 [3]:
  | Too dear.

[5] Restless agrees with Cautious [4]:
  | It is, a bit.

[6] Cautious sets a condition for proposal 1 [3]:
  | Only if it's near Mum.

[7] Restless gives no reply to Cautious [6].

[8] Cautious withdraws its objection [6].

[9] Cautious agrees with proposal 1 [3].

(It stops here, with more still to be heard.)

AGREED

Nothing.

REMAINING DISAGREEMENTS

[3] Restless puts forward proposal 1:
  | Go in May.
  Cautious can live with it.
  Restless hasn't decided.
