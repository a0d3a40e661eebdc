This session won't be saved. To keep a journal, run: choir FILE

What are you torn about?

Who in you has a say? Name a voice on each line, such as Cautious or Restless.
Leave a line empty when they're all here.

Cautious, where do you stand? Write a line in your own words.

Restless, where do you stand? Write a line in your own words.

[1] Cautious says:
  | We have no savings.
Restless, you haven't replied to Cautious yet. What do you say to that?
(agree [WORDS], object WORDS, condition WORDS or pass)

[2] Restless says:
  | I'm wilting here.
Cautious, you haven't replied to Restless yet. What do you say to that?
(agree [WORDS], object WORDS, condition WORDS or pass)

Restless, the floor is yours. Is there a way forward, or anything left unsaid?
(propose WORDS, say WORDS or pass)

Nobody has accepted this wording of proposal 1 yet. Every voice will be asked.

[5] Restless puts forward proposal 1:
  | Go in May.
Cautious, can you live with proposal 1?
(agree [WORDS], object WORDS, condition WORDS or pass)

Proposal 1 is set aside. To bring it back, a voice can reword or revisit it.

Cautious, the floor is yours. Is there a way forward, or anything left unsaid?
(propose WORDS, say WORDS or pass)

Nobody has accepted this wording of proposal 2 yet. Every voice will be asked.

[7] Cautious puts forward proposal 2:
  | Try it for a month.
Restless, can you live with proposal 2?
(agree [WORDS], object WORDS, condition WORDS or pass)

[7] Cautious puts forward proposal 2:
  | Try it for a month.
  Cautious hasn't decided.
  Restless can live with it.
  [8] Restless agrees with proposal 2 [7]:
    | A month we can afford.
Cautious, these are your words. Can you live with them yourself?
(agree [WORDS], object WORDS, condition WORDS or pass)

Afraid has joined.

Afraid, where do you stand? Write a line in your own words.

[7] Cautious puts forward proposal 2:
  | Try it for a month.
Afraid, can you live with proposal 2?
(agree [WORDS], object WORDS, condition WORDS or pass)

AGREED

Nothing.

REMAINING DISAGREEMENTS

[7] Cautious puts forward proposal 2:
  | Try it for a month.
  Cautious hasn't decided.
  Restless can live with it.
  [8] Restless agrees with proposal 2 [7]:
    | A month we can afford.
  Afraid hasn't decided.

SET ASIDE

[5] Restless puts forward proposal 1:
  | Go in May.
  Cautious hasn't decided.
  Restless hasn't decided.
  Afraid hasn't decided.

[7] Cautious puts forward proposal 2:
  | Try it for a month.
Afraid, can you live with proposal 2?
(agree [WORDS], object WORDS, condition WORDS or pass)

[7] Cautious puts forward proposal 2:
  | Try it for a month.
  Cautious hasn't decided.
  Restless can live with it.
  [8] Restless agrees with proposal 2 [7]:
    | A month we can afford.
  Afraid can live with it.
Cautious, these are your words. Can you live with them yourself?
(agree [WORDS], object WORDS, condition WORDS or pass)

Proposal 2 is agreed: every voice can live with it. Go on, or /end for the script.

[2] Restless says:
  | I'm wilting here.
Afraid, you haven't replied to Restless yet. What do you say to that?
(agree [WORDS], object WORDS, condition WORDS or pass)

You've decided on proposal 2.

[2] Restless says:
  | I'm wilting here.
Afraid, you haven't replied to Restless yet. What do you say to that?
(agree [WORDS], object WORDS, condition WORDS or pass)

A CHOIR OF ONE
Should I move?
Voices: Cautious, Restless, Afraid

THE CONVERSATION

[1] Cautious says:
  | We have no savings.

[2] Restless says:
  | I'm wilting here.

[3] Restless agrees with Cautious [1].

[4] Cautious agrees with Restless [2].

[5] Restless puts forward proposal 1:
  | Go in May.

[6] (You set aside proposal 1 [5].)

[7] Cautious puts forward proposal 2:
  | Try it for a month.

[8] Restless agrees with proposal 2 [7]:
  | A month we can afford.

[9] (You bring in Afraid.)

[10] Afraid says:
  | I'd know nobody there.

[11] Afraid agrees with proposal 2 [7].

[12] Cautious agrees with proposal 2 [7].

[13] (You decide on proposal 2 [7].)

(It stops here, with more still to be heard.)

DECIDED

[7] Cautious puts forward proposal 2:
  | Try it for a month.
  It is agreed.

AGREED

[7] Cautious puts forward proposal 2:
  | Try it for a month.
  Every voice can live with it.
  [8] Restless agrees with proposal 2 [7]:
    | A month we can afford.

REMAINING DISAGREEMENTS

Nothing.

SET ASIDE

[5] Restless puts forward proposal 1:
  | Go in May.
  Cautious hasn't decided.
  Restless hasn't decided.
  Afraid hasn't decided.
