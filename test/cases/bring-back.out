This session won't be saved. To keep a journal, run: choir FILE

What are you torn about?

Who in you has a say? Name a voice on each line, such as Cautious or Restless.
Leave a line empty when they're all here.

Cautious, where do you stand? Write a line in your own words.

Restless, where do you stand? Write a line in your own words.

[1] Cautious says:
  | We have no savings.
Restless, you haven't replied to Cautious yet. What do you say to that?
(agree [WORDS], object WORDS, condition WORDS or pass)

Nobody has accepted this wording of proposal 1 yet. Every voice will be asked.

[3] Restless puts forward proposal 1:
  | Go in May.
Cautious, can you live with proposal 1?
(agree [WORDS], object WORDS, condition WORDS or pass)

[3] Restless puts forward proposal 1:
  | Go in May.
  Cautious can live with it.
  Restless hasn't decided.
Restless, these are your words. Can you live with them yourself?
(agree [WORDS], object WORDS, condition WORDS or pass)

Proposal 1 is set aside. To bring it back, a voice can reword or revisit it.

[1] Cautious says:
  | We have no savings.
Restless, you haven't replied to Cautious yet. What do you say to that?
(agree [WORDS], object WORDS, condition WORDS or pass)

Nobody has accepted this wording of proposal 2 yet. Every voice will be asked.

[6] Restless puts forward proposal 2:
  | Save up.
Cautious, can you live with proposal 2?
(agree [WORDS], object WORDS, condition WORDS or pass)

Proposal 2 is set aside. To bring it back, a voice can reword or revisit it.

[1] Cautious says:
  | We have no savings.
Restless, you haven't replied to Cautious yet. What do you say to that?
(agree [WORDS], object WORDS, condition WORDS or pass)

AGREED

Nothing.

REMAINING DISAGREEMENTS

Nothing.

SET ASIDE

[3] Restless puts forward proposal 1:
  | Go in May.
  Cautious can live with it.
  Restless hasn't decided.

[6] Restless puts forward proposal 2:
  | Save up.
  Cautious hasn't decided.
  Restless hasn't decided.

[1] Cautious says:
  | We have no savings.
Restless, you haven't replied to Cautious yet. What do you say to that?
(agree [WORDS], object WORDS, condition WORDS or pass)

[3] Restless puts forward proposal 1:
  | Go in May.
  Cautious can live with it.
  Restless hasn't decided.
Restless, these are your words. Can you live with them yourself?
(agree [WORDS], object WORDS, condition WORDS or pass)

Proposal 1 is agreed: every voice can live with it. Go on, or /end for the script.

[1] Cautious says:
  | We have no savings.
Restless, you haven't replied to Cautious yet. What do you say to that?
(agree [WORDS], object WORDS, condition WORDS or pass)

[2] Restless says:
  | I'm wilting here.
Cautious, what do you say to that?
(agree [WORDS], object WORDS, condition WORDS or pass)

Nobody has accepted this wording of proposal 2 yet. Every voice will be asked.

[11] Cautious rewords proposal 2:
  | Save 200 a month.
Restless, can you live with proposal 2?
(agree [WORDS], object WORDS, condition WORDS or pass)

[11] Cautious rewords proposal 2:
  | Save 200 a month.
  Cautious hasn't decided.
  Restless can live with it.
Cautious, these are your words. Can you live with them yourself?
(agree [WORDS], object WORDS, condition WORDS or pass)

[2] Restless says:
  | I'm wilting here.
Cautious, what do you say to that?
(agree [WORDS], object WORDS, condition WORDS or pass)

You've decided on proposal 2.

[2] Restless says:
  | I'm wilting here.
Cautious, what do you say to that?
(agree [WORDS], object WORDS, condition WORDS or pass)

You've decided on proposal 1.

[2] Restless says:
  | I'm wilting here.
Cautious, what do you say to that?
(agree [WORDS], object WORDS, condition WORDS or pass)

A CHOIR OF ONE
Should I move?
Voices: Cautious, Restless

THE CONVERSATION

[1] Cautious says:
  | We have no savings.

[2] Restless says:
  | I'm wilting here.

[3] Restless puts forward proposal 1:
  | Go in May.

[4] Cautious agrees with proposal 1 [3].

[5] (You set aside proposal 1 [3].)

[6] Restless puts forward proposal 2:
  | Save up.

[7] (You set aside proposal 2 [6].)

[8] Restless asks to revisit proposal 1 [3].

[9] Restless agrees with proposal 1 [3].

[10] Restless agrees with Cautious [1].

[11] Cautious rewords proposal 2:
  | Save 200 a month.

[12] Restless agrees with proposal 2 [11].

[13] Cautious gives no reply to proposal 2 [11].

[14] (You decide on proposal 2 [11].)

[15] (You decide on proposal 1 [3].)

(It stops here, with more still to be heard.)

DECIDED

[3] Restless puts forward proposal 1:
  | Go in May.
  It is agreed.

[11] Cautious rewords proposal 2:
  | Save 200 a month.
  It isn't agreed: there's no yes from Cautious.

AGREED

[3] Restless puts forward proposal 1:
  | Go in May.
  Every voice can live with it.

REMAINING DISAGREEMENTS

[11] Cautious rewords proposal 2:
  | Save 200 a month.
  Cautious hasn't decided.
  Restless can live with it.
