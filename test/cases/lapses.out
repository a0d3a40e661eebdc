This session won't be saved. To keep a journal, run: choir FILE

What are you torn about?

Who in you has a say? Name a voice on each line, such as Cautious or Restless.
Leave a line empty when they're all here.

Cautious, where do you stand? Write a line in your own words.

Restless, where do you stand? Write a line in your own words.

[1] Cautious says:
  | We have no savings.
Restless, you haven't replied to Cautious yet. What do you say to that?
(agree [WORDS], object WORDS, condition WORDS or pass)

Nobody has accepted this wording of proposal 1 yet. Every voice will be asked.

[3] Restless puts forward proposal 1:
  | Go in May.
Cautious, can you live with proposal 1?
(agree [WORDS], object WORDS, condition WORDS or pass)

[3] Restless puts forward proposal 1:
  | Go in May.
  Cautious can live with it.
  Restless hasn't decided.
Restless, these are your words. Can you live with them yourself?
(agree [WORDS], object WORDS, condition WORDS or pass)

Proposal 1 is agreed: every voice can live with it. Go on, or /end for the script.

[1] Cautious says:
  | We have no savings.
Restless, you haven't replied to Cautious yet. What do you say to that?
(agree [WORDS], object WORDS, condition WORDS or pass)

You've decided on proposal 1.

[1] Cautious says:
  | We have no savings.
Restless, you haven't replied to Cautious yet. What do you say to that?
(agree [WORDS], object WORDS, condition WORDS or pass)

[3] Restless puts forward proposal 1:
  | Go in May.
  Cautious can live with it.
  Restless can live with it.
Restless, can you still live with proposal 1?
(agree [WORDS], object WORDS, condition WORDS or pass to stay as you are)

Proposal 1 is agreed: every voice can live with it. Go on, or /end for the script.

[1] Cautious says:
  | We have no savings.
Restless, you haven't replied to Cautious yet. What do you say to that?
(agree [WORDS], object WORDS, condition WORDS or pass)

[3] Restless puts forward proposal 1:
  | Go in May.
  Cautious can live with it.
  Restless can live with it.
Restless, can you still live with proposal 1?
(agree [WORDS], object WORDS, condition WORDS or pass to stay as you are)

Your decision on proposal 1 has lapsed.

[3] Restless puts forward proposal 1:
  | Go in May.
  [10] Restless sets a condition for proposal 1 [3]:
    | Save first.
Cautious, Restless is waiting for an answer. What do you say to Restless?
(agree [WORDS], object WORDS, condition WORDS or pass; you can first reword 1 WORDS)

[3] Restless puts forward proposal 1:
  | Go in May.
  [10] Restless sets a condition for proposal 1 [3]:
    | Save first.
    [11] Cautious agrees with Restless [10].
Restless, you've been answered. Can you live with proposal 1 now?
(agree [WORDS], object WORDS, condition WORDS or pass to stay as you are)

Proposal 1 is agreed: every voice can live with it. Go on, or /end for the script.

[1] Cautious says:
  | We have no savings.
Restless, you haven't replied to Cautious yet. What do you say to that?
(agree [WORDS], object WORDS, condition WORDS or pass)

AGREED

[3] Restless puts forward proposal 1:
  | Go in May.
  Every voice can live with it.

REMAINING DISAGREEMENTS

Nothing.

[1] Cautious says:
  | We have no savings.
Restless, you haven't replied to Cautious yet. What do you say to that?
(agree [WORDS], object WORDS, condition WORDS or pass)

You've decided on proposal 1.

[1] Cautious says:
  | We have no savings.
Restless, you haven't replied to Cautious yet. What do you say to that?
(agree [WORDS], object WORDS, condition WORDS or pass)

Nobody has accepted this wording of proposal 1 yet. Every voice will be asked.
Your decision on proposal 1 has lapsed.

[14] Restless rewords proposal 1:
  | Go in June.
Cautious, can you live with proposal 1?
(agree [WORDS], object WORDS, condition WORDS or pass)

[14] Restless rewords proposal 1:
  | Go in June.
  Cautious can live with it.
  Restless hasn't decided.
Restless, these are your words. Can you live with them yourself?
(agree [WORDS], object WORDS, condition WORDS or pass)

Proposal 1 is agreed: every voice can live with it. Go on, or /end for the script.

[1] Cautious says:
  | We have no savings.
Restless, you haven't replied to Cautious yet. What do you say to that?
(agree [WORDS], object WORDS, condition WORDS or pass)

You've decided on proposal 1.

[1] Cautious says:
  | We have no savings.
Restless, you haven't replied to Cautious yet. What do you say to that?
(agree [WORDS], object WORDS, condition WORDS or pass)

Proposal 1 is set aside. To bring it back, a voice can reword or revisit it.
Your decision on proposal 1 has lapsed.

[1] Cautious says:
  | We have no savings.
Restless, you haven't replied to Cautious yet. What do you say to that?
(agree [WORDS], object WORDS, condition WORDS or pass)

A CHOIR OF ONE
Should I move?
Voices: Cautious, Restless

THE CONVERSATION

[1] Cautious says:
  | We have no savings.

[2] Restless says:
  | I'm wilting here.

[3] Restless puts forward proposal 1:
  | Go in May.

[4] Cautious agrees with proposal 1 [3].

[5] Restless agrees with proposal 1 [3].

[6] (You decide on proposal 1 [3].)

[7] Restless asks to revisit proposal 1 [3].

[8] Restless agrees with proposal 1 [3].

[9] Restless asks to revisit proposal 1 [3].

[10] Restless sets a condition for proposal 1 [3]:
  | Save first.

[11] Cautious agrees with Restless [10].

[12] Restless agrees with proposal 1 [3].

[13] (You decide on proposal 1 [3].)

[14] Restless rewords proposal 1:
  | Go in June.

[15] Cautious agrees with proposal 1 [14].

[16] Restless agrees with proposal 1 [14].

[17] (You decide on proposal 1 [14].)

[18] (You set aside proposal 1 [14].)

(It stops here, with more still to be heard.)

AGREED

Nothing.

REMAINING DISAGREEMENTS

Nothing.

SET ASIDE

[14] Restless rewords proposal 1:
  | Go in June.
  Cautious can live with it.
  Restless can live with it.
