This session won't be saved. To keep a journal, run: choir FILE

What are you torn about?

Who in you has a say? Name a voice on each line, such as Cautious or Restless.
Leave a line empty when they're all here.

Cautious, where do you stand? Write a line in your own words.

Restless, where do you stand? Write a line in your own words.

[1] Cautious says:
  | We have no savings.
Restless, you haven't replied to Cautious yet. What do you say to that?
(agree [WORDS], object WORDS, condition WORDS or pass)

[2] Restless says:
  | I'm wilting here.
Cautious, you haven't replied to Restless yet. What do you say to that?
(agree [WORDS], object WORDS, condition WORDS or pass)

Restless, the floor is yours. Is there a way forward, or anything left unsaid?
(propose WORDS, say WORDS or pass)

Cautious, the floor is yours. Is there a way forward, or anything left unsaid?
(propose WORDS, say WORDS or pass)

Afraid has joined.

Afraid, where do you stand? Write a line in your own words.

[1] Cautious says:
  | We have no savings.
Afraid, you haven't replied to Cautious yet. What do you say to that?
(agree [WORDS], object WORDS, condition WORDS or pass)

[2] Restless says:
  | I'm wilting here.
Afraid, you haven't replied to Restless yet. What do you say to that?
(agree [WORDS], object WORDS, condition WORDS or pass)

[6] Afraid says:
  | I'd know nobody there.
Cautious, you haven't replied to Afraid yet. What do you say to that?
(agree [WORDS], object WORDS, condition WORDS or pass)

[6] Afraid says:
  | I'd know nobody there.
Restless, you haven't replied to Afraid yet. What do you say to that?
(agree [WORDS], object WORDS, condition WORDS or pass)

Afraid, the floor is yours. Is there a way forward, or anything left unsaid?
(propose WORDS, say WORDS or pass)

Cautious, the floor is yours. Is there a way forward, or anything left unsaid?
(propose WORDS, say WORDS or pass)

Restless, the floor is yours. Is there a way forward, or anything left unsaid?
(propose WORDS, say WORDS or pass)

Every voice has been heard, and none has anything to add.

A CHOIR OF ONE
Should I move?
Voices: Cautious, Restless, Afraid

THE CONVERSATION

[1] Cautious says:
  | We have no savings.

[2] Restless says:
  | I'm wilting here.

[3] Restless agrees with Cautious [1].

[4] Cautious agrees with Restless [2].

[5] (You bring in Afraid.)

[6] Afraid says:
  | I'd know nobody there.

[7] Afraid agrees with Cautious [1].

[8] Afraid gives no reply to Restless [2].

[9] Cautious agrees with Afraid [6].

[10] Restless agrees with Afraid [6]:
  | Nor would I.

AGREED

Nothing.

REMAINING DISAGREEMENTS

Nothing.
