This session won't be saved. To keep a journal, run: choir FILE

What are you torn about?

Who in you has a say? Name a voice on each line, such as Cautious or Restless.
Leave a line empty when they're all here.

Cautious, where do you stand? Write a line in your own words.

Restless, where do you stand? Write a line in your own words.

[1] Cautious says:
  | We have no savings.
Restless, you haven't replied to Cautious yet. What do you say to that?
(agree [WORDS], object WORDS, condition WORDS or pass)

Nobody has accepted this wording of proposal 1 yet. Every voice will be asked.

[3] Restless puts forward proposal 1:
  | Go in May.
Cautious, can you live with proposal 1?
(agree [WORDS], object WORDS, condition WORDS or pass)

[3] Restless puts forward proposal 1:
  | Go in May.
  [4] Cautious objects to proposal 1 [3]:
    | Too dear.
Restless, Cautious is waiting for an answer. What do you say to Cautious?
(agree [WORDS], object WORDS, condition WORDS or pass; you can first reword 1 WORDS)

[4] Cautious objects to proposal 1 [3]:
  | Too dear.
  [5] Restless objects to Cautious [4]:
    | It is cheap.
Cautious, Restless is waiting for an answer. What do you say to Restless?
(agree [WORDS], object WORDS, condition WORDS or pass)

[5] Restless objects to Cautious [4]:
  | It is cheap.
Restless, nobody has answered you, and we won't move on without you. Do you stand by it?
(stand or withdraw)

[3] Restless puts forward proposal 1:
  | Go in May.
  [4] Cautious objects to proposal 1 [3]:
    | Too dear.
Restless, Cautious is waiting for an answer. What do you say to Cautious?
(agree [WORDS], object WORDS, condition WORDS or pass; you can first reword 1 WORDS)

AGREED

Nothing.

REMAINING DISAGREEMENTS

[3] Restless puts forward proposal 1:
  | Go in May.
  [4] Cautious objects to proposal 1 [3]:
    | Too dear.
    Nobody has answered this.
  Restless hasn't decided.

[3] Restless puts forward proposal 1:
  | Go in May.
  [4] Cautious objects to proposal 1 [3]:
    | Too dear.
Restless, Cautious is waiting for an answer. What do you say to Cautious?
(agree [WORDS], object WORDS, condition WORDS or pass; you can first reword 1 WORDS)
Cautious is still waiting for an answer. Nothing was recorded. Try again, or /help.

[4] Cautious objects to proposal 1 [3]:
  | Too dear.
Cautious, nobody has answered you, and we won't move on without you. Do you stand by it?
(stand or withdraw)

[3] Restless puts forward proposal 1:
  | Go in May.
  [4] Cautious objects to proposal 1 [3]:
    | Too dear.
Restless, Cautious is waiting for an answer. What do you say to Cautious?
(agree [WORDS], object WORDS, condition WORDS or pass; you can first reword 1 WORDS)

[3] Restless puts forward proposal 1:
  | Go in May.
  [4] Cautious objects to proposal 1 [3]:
    | Too dear.
    [10] Restless agrees with Cautious [4]:
      | I'll sell the car.
Cautious, you've been answered. Can you live with proposal 1 now?
(agree [WORDS], object WORDS, condition WORDS or pass to stay as you are)

[3] Restless puts forward proposal 1:
  | Go in May.
  Cautious can live with it.
  Restless hasn't decided.
Restless, these are your words. Can you live with them yourself?
(agree [WORDS], object WORDS, condition WORDS or pass)

A CHOIR OF ONE
Should I move?
Voices: Cautious, Restless

THE CONVERSATION

[1] Cautious says:
  | We have no savings.

[2] Restless says:
  | I'm wilting here.

[3] Restless puts forward proposal 1:
  | Go in May.

[4] Cautious objects to proposal 1 [3]:
  | Too dear.

[5] Restless objects to Cautious [4]:
  | It is cheap.

[6] Cautious gives no reply to Restless [5].

[7] Restless withdraws its objection [5].

[8] Restless gives no reply to Cautious [4].

[9] Cautious stands by its objection [4].

[10] Restless agrees with Cautious [4]:
  | I'll sell the car.

[11] Cautious agrees with proposal 1 [3].

(It stops here, with more still to be heard.)

AGREED

Nothing.

REMAINING DISAGREEMENTS

[3] Restless puts forward proposal 1:
  | Go in May.
  Cautious can live with it.
  Restless hasn't decided.
