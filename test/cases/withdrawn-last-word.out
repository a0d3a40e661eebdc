This session won't be saved. To keep a journal, run: choir FILE

What are you torn about?

Who in you has a say? Name a voice on each line, such as Cautious or Restless.
Leave a line empty when they're all here.

Cautious, where do you stand? Write a line in your own words.

Restless, where do you stand? Write a line in your own words.

[1] Cautious says:
  | We have no savings.
Restless, you haven't replied to Cautious yet. What do you say to that?
(agree [WORDS], object WORDS, condition WORDS or pass)

Nobody has accepted this wording of proposal 1 yet. Every voice will be asked.

[3] Restless puts forward proposal 1:
  | Go in May.
Cautious, can you live with proposal 1?
(agree [WORDS], object WORDS, condition WORDS or pass)

[3] Restless puts forward proposal 1:
  | Go in May.
  [4] Cautious objects to proposal 1 [3]:
    | Too dear.
Restless, Cautious is waiting for an answer. What do you say to Cautious?
(agree [WORDS], object WORDS, condition WORDS or pass; you can first reword 1 WORDS)

[4] Cautious objects to proposal 1 [3]:
  | Too dear.
  [5] Restless objects to Cautious [4]:
    | It is cheap.
Cautious, Restless is waiting for an answer. What do you say to Restless?
(agree [WORDS], object WORDS, condition WORDS or pass)

[5] Restless objects to Cautious [4]:
  | It is cheap.
  [6] Cautious objects to Restless [5]:
    | Not for us.
Restless, Cautious is waiting for an answer. What do you say to Cautious?
(agree [WORDS], object WORDS, condition WORDS or pass)

[5] Restless objects to Cautious [4]:
  | It is cheap.
  [6] Cautious objects to Restless [5]:
    | Not for us.
Restless, you've been answered. Does your objection still stand?
(stand or withdraw)

[3] Restless puts forward proposal 1:
  | Go in May.
  [4] Cautious objects to proposal 1 [3]:
    | Too dear.
    [5] Restless objects to Cautious [4]:
      | It is cheap.
Cautious, you've been answered. Can you live with proposal 1 now?
(agree [WORDS], object WORDS, condition WORDS or pass to stay as you are)

[3] Restless puts forward proposal 1:
  | Go in May.
  [4] Cautious objects to proposal 1 [3]:
    | Too dear.
  Restless hasn't decided.
Restless, these are your words. Can you live with them yourself?
(agree [WORDS], object WORDS, condition WORDS or pass)

[1] Cautious says:
  | We have no savings.
Restless, what do you say to that?
(agree [WORDS], object WORDS, condition WORDS or pass)

You've decided on proposal 1.

[3] Restless puts forward proposal 1:
  | Go in May.
[5] Restless objects to Cautious [4]:
  | It is cheap.
  [6] Cautious objects to Restless [5]:
    | Not for us.
Restless, proposal 1 has been decided on. Does your objection still stand?
(stand or withdraw)

[3] Restless puts forward proposal 1:
  | Go in May.
  [4] Cautious objects to proposal 1 [3]:
    | Too dear.
Restless, Cautious is waiting for an answer. What do you say to Cautious?
(agree [WORDS], object WORDS, condition WORDS or pass; you can first reword 1 WORDS)

[2] Restless says:
  | I'm wilting here.
Cautious, what do you say to that?
(agree [WORDS], object WORDS, condition WORDS or pass)

[3] Restless puts forward proposal 1:
  | Go in May.
  [4] Cautious objects to proposal 1 [3]:
    | Too dear.
    [13] Restless agrees with Cautious [4]:
      | I'll sell the car.
Cautious, you've been answered. Can you live with proposal 1 now?
(agree [WORDS], object WORDS, condition WORDS or pass to stay as you are)

A CHOIR OF ONE
Should I move?
Voices: Cautious, Restless

THE CONVERSATION

[1] Cautious says:
  | We have no savings.

[2] Restless says:
  | I'm wilting here.

[3] Restless puts forward proposal 1:
  | Go in May.

[4] Cautious objects to proposal 1 [3]:
  | Too dear.

[5] Restless objects to Cautious [4]:
  | It is cheap.

[6] Cautious objects to Restless [5]:
  | Not for us.

[7] Restless agrees with Cautious [6].

[8] Restless stands by its objection [5].

[9] Cautious gives no reply to proposal 1 [3].

[10] Restless agrees with proposal 1 [3].

[11] (You decide on proposal 1 [3].)

[12] Restless withdraws its objection [5].

[13] Restless agrees with Cautious [4]:
  | I'll sell the car.

[14] Cautious asks to revisit proposal 1 [3].

(It stops here, with more still to be heard.)

DECIDED

[3] Restless puts forward proposal 1:
  | Go in May.
  It isn't agreed: there's no yes from Cautious.

AGREED

Nothing.

REMAINING DISAGREEMENTS

[3] Restless puts forward proposal 1:
  | Go in May.
  [4] Cautious objects to proposal 1 [3]:
    | Too dear.
  Restless can live with it.
