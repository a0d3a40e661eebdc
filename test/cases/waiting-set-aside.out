This session won't be saved. To keep a journal, run: choir FILE

What are you torn about?

Who in you has a say? Name a voice on each line, such as Cautious or Restless.
Leave a line empty when they're all here.

Cautious, where do you stand? Write a line in your own words.

Restless, where do you stand? Write a line in your own words.

[1] Cautious says:
  | We have no savings.
Restless, you haven't replied to Cautious yet. What do you say to that?
(agree [WORDS], object WORDS, condition WORDS or pass)

Nobody has accepted this wording of proposal 1 yet. Every voice will be asked.

[3] Restless puts forward proposal 1:
  | Go in May.
Cautious, can you live with proposal 1?
(agree [WORDS], object WORDS, condition WORDS or pass)

[3] Restless puts forward proposal 1:
  | Go in May.
  [4] Cautious objects to proposal 1 [3]:
    | Too dear.
Restless, Cautious is waiting for an answer. What do you say to Cautious?
(agree [WORDS], object WORDS, condition WORDS or pass; you can first reword 1 WORDS)

[4] Cautious objects to proposal 1 [3]:
  | Too dear.
  [5] Restless objects to Cautious [4]:
    | It is cheap.
Cautious, Restless is waiting for an answer. What do you say to Restless?
(agree [WORDS], object WORDS, condition WORDS or pass)

[5] Restless objects to Cautious [4]:
  | It is cheap.
  [6] Cautious objects to Restless [5]:
    | Not for us.
Restless, Cautious is waiting for an answer. What do you say to Cautious?
(agree [WORDS], object WORDS, condition WORDS or pass)

[5] Restless objects to Cautious [4]:
  | It is cheap.
  [6] Cautious objects to Restless [5]:
    | Not for us.
Restless, you've been answered. Does your objection still stand?
(stand or withdraw)

[3] Restless puts forward proposal 1:
  | Go in May.
  [4] Cautious objects to proposal 1 [3]:
    | Too dear.
    [5] Restless objects to Cautious [4]:
      | It is cheap.
Cautious, you've been answered. Can you live with proposal 1 now?
(agree [WORDS], object WORDS, condition WORDS or pass to stay as you are)

[3] Restless puts forward proposal 1:
  | Go in May.
  [4] Cautious objects to proposal 1 [3]:
    | Too dear.
  Restless hasn't decided.
Restless, these are your words. Can you live with them yourself?
(agree [WORDS], object WORDS, condition WORDS or pass)

[1] Cautious says:
  | We have no savings.
Restless, what do you say to that?
(agree [WORDS], object WORDS, condition WORDS or pass)

Proposal 1 is set aside. To bring it back, a voice can reword or revisit it.

[1] Cautious says:
  | We have no savings.
Restless, what do you say to that?
(agree [WORDS], object WORDS, condition WORDS or pass)

Nobody has accepted this wording of proposal 2 yet. Every voice will be asked.

[12] Restless puts forward proposal 2:
  | Visit first.
Cautious, can you live with proposal 2?
(agree [WORDS], object WORDS, condition WORDS or pass)

[12] Restless puts forward proposal 2:
  | Visit first.
  Cautious can live with it.
  Restless hasn't decided.
Restless, these are your words. Can you live with them yourself?
(agree [WORDS], object WORDS, condition WORDS or pass)

Proposal 2 is agreed: every voice can live with it. Go on, or /end for the script.

[1] Cautious says:
  | We have no savings.
Restless, what do you say to that?
(agree [WORDS], object WORDS, condition WORDS or pass)

You've decided on proposal 2.

[12] Restless puts forward proposal 2:
  | Visit first.
[5] Restless objects to Cautious [4]:
  | It is cheap.
  [6] Cautious objects to Restless [5]:
    | Not for us.
Restless, proposal 2 has been decided on. Does your objection still stand?
(stand or withdraw)

[3] Restless puts forward proposal 1:
  | Go in May.
  [4] Cautious objects to proposal 1 [3]:
    | Too dear.
Restless, Cautious is waiting for an answer. What do you say to Cautious?
(agree [WORDS], object WORDS, condition WORDS or pass; you can first reword 1 WORDS)
Cautious is still waiting for an answer. Type /end again to end all the same.

A CHOIR OF ONE
Should I move?
Voices: Cautious, Restless

THE CONVERSATION

[1] Cautious says:
  | We have no savings.

[2] Restless says:
  | I'm wilting here.

[3] Restless puts forward proposal 1:
  | Go in May.

[4] Cautious objects to proposal 1 [3]:
  | Too dear.

[5] Restless objects to Cautious [4]:
  | It is cheap.

[6] Cautious objects to Restless [5]:
  | Not for us.

[7] Restless agrees with Cautious [6].

[8] Restless stands by its objection [5].

[9] Cautious gives no reply to proposal 1 [3].

[10] Restless agrees with proposal 1 [3].

[11] (You set aside proposal 1 [3].)

[12] Restless puts forward proposal 2:
  | Visit first.

[13] Cautious agrees with proposal 2 [12].

[14] Restless agrees with proposal 2 [12].

[15] (You decide on proposal 2 [12].)

[16] Restless withdraws its objection [5].

(It stops here, with more still to be heard.)

DECIDED

[12] Restless puts forward proposal 2:
  | Visit first.
  It is agreed.

AGREED

[12] Restless puts forward proposal 2:
  | Visit first.
  Every voice can live with it.

REMAINING DISAGREEMENTS

Nothing.

SET ASIDE

[3] Restless puts forward proposal 1:
  | Go in May.
  [4] Cautious objects to proposal 1 [3]:
    | Too dear.
    Nobody has answered this.
  Restless can live with it.
