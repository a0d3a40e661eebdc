This session won't be saved. To keep a journal, run: choir FILE

What are you torn about?

Who in you has a say? Name a voice on each line, such as Cautious or Restless.
Leave a line empty when they're all here.

Cautious, where do you stand? Write a line in your own words.

Restless, where do you stand? Write a line in your own words.

[1] Cautious says:
  | We have no savings.
Restless, you haven't replied to Cautious yet. What do you say to that?
(agree [WORDS], object WORDS, condition WORDS or pass)

Nobody has accepted this wording of proposal 1 yet. Every voice will be asked.

[3] Restless puts forward proposal 1:
  | Go in May.
Cautious, can you live with proposal 1?
(agree [WORDS], object WORDS, condition WORDS or pass)

[3] Restless puts forward proposal 1:
  | Go in May.
  Cautious can live with it.
  Restless hasn't decided.
Restless, these are your words. Can you live with them yourself?
(agree [WORDS], object WORDS, condition WORDS or pass)

Proposal 1 is agreed: every voice can live with it. Go on, or /end for the script.

[1] Cautious says:
  | We have no savings.
Restless, you haven't replied to Cautious yet. What do you say to that?
(agree [WORDS], object WORDS, condition WORDS or pass)

Nobody has accepted this wording of proposal 2 yet. Every voice will be asked.

[6] Restless puts forward proposal 2:
  | Tell Mum.
Cautious, can you live with proposal 2?
(agree [WORDS], object WORDS, condition WORDS or pass)

[6] Restless puts forward proposal 2:
  | Tell Mum.
  Cautious hasn't decided.
  Restless hasn't decided.
Restless, these are your words. Can you live with them yourself?
(agree [WORDS], object WORDS, condition WORDS or pass)

[1] Cautious says:
  | We have no savings.
Restless, you haven't replied to Cautious yet. What do you say to that?
(agree [WORDS], object WORDS, condition WORDS or pass)

You've decided on proposal 2.

[1] Cautious says:
  | We have no savings.
Restless, you haven't replied to Cautious yet. What do you say to that?
(agree [WORDS], object WORDS, condition WORDS or pass)

You've decided on proposal 1.

[1] Cautious says:
  | We have no savings.
Restless, you haven't replied to Cautious yet. What do you say to that?
(agree [WORDS], object WORDS, condition WORDS or pass)

[1] Cautious says:
  | We have no savings.
  [11] Restless objects to Cautious [1]:
    | We never will.
Cautious, Restless is waiting for an answer. What do you say to Restless?
(agree [WORDS], object WORDS, condition WORDS or pass)

Afraid has joined.
Your decision on proposal 1 has lapsed.
Your decision on proposal 2 has lapsed.

[1] Cautious says:
  | We have no savings.
  [11] Restless objects to Cautious [1]:
    | We never will.
Afraid, Restless is waiting for an answer. What do you say to Restless?
(agree [WORDS], object WORDS, condition WORDS or pass)

[1] Cautious says:
  | We have no savings.
  [11] Restless objects to Cautious [1]:
    | We never will.
Cautious, Restless is waiting for an answer. What do you say to Restless?
(agree [WORDS], object WORDS, condition WORDS or pass)

Afraid, where do you stand? Write a line in your own words.

[3] Restless puts forward proposal 1:
  | Go in May.
Afraid, can you live with proposal 1?
(agree [WORDS], object WORDS, condition WORDS or pass)

A CHOIR OF ONE
Should I move?
Voices: Cautious, Restless, Afraid

THE CONVERSATION

[1] Cautious says:
  | We have no savings.

[2] Restless says:
  | I'm wilting here.

[3] Restless puts forward proposal 1:
  | Go in May.

[4] Cautious agrees with proposal 1 [3].

[5] Restless agrees with proposal 1 [3].

[6] Restless puts forward proposal 2:
  | Tell Mum.

[7] Cautious gives no reply to proposal 2 [6].

[8] Restless gives no reply to proposal 2 [6].

[9] (You decide on proposal 2 [6].)

[10] (You decide on proposal 1 [3].)

[11] Restless objects to Cautious [1]:
  | We never will.

[12] (You bring in Afraid.)

[13] Afraid gives no reply to Restless [11].

[14] Cautious agrees with Restless [11]:
  | We might not.

[15] Afraid says:
  | I'd know nobody there.

(It stops here, with more still to be heard.)

AGREED

Nothing.

REMAINING DISAGREEMENTS

[3] Restless puts forward proposal 1:
  | Go in May.
  Cautious can live with it.
  Restless can live with it.
  Afraid hasn't decided.

[6] Restless puts forward proposal 2:
  | Tell Mum.
  Cautious hasn't decided.
  Restless hasn't decided.
  Afraid hasn't decided.
