This session won't be saved. To keep a journal, run: choir FILE

What are you torn about?

Who in you has a say? Name a voice on each line, such as Cautious or Restless.
Leave a line empty when they're all here.

Cautious, where do you stand? Write a line in your own words.

Restless, where do you stand? Write a line in your own words.

Afraid, where do you stand? Write a line in your own words.

[1] Cautious says:
  | We have no savings.
Restless, you haven't replied to Cautious yet. What do you say to that?
(agree [WORDS], object WORDS, condition WORDS or pass)

[1] Cautious says:
  | We have no savings.
Afraid, you haven't replied to Cautious yet. What do you say to that?
(agree [WORDS], object WORDS, condition WORDS or pass)

[2] Restless says:
  | I'm wilting here.
Cautious, you haven't replied to Restless yet. What do you say to that?
(agree [WORDS], object WORDS, condition WORDS or pass)

[2] Restless says:
  | I'm wilting here.
  [6] Cautious objects to Restless [2]:
    | You look well enough.
Afraid, Cautious is waiting for an answer. What do you say to Cautious?
(agree [WORDS], object WORDS, condition WORDS or pass)

[2] Restless says:
  | I'm wilting here.
  [6] Cautious objects to Restless [2]:
    | You look well enough.
    [7] Afraid agrees with Cautious [6]:
      | You do.
Restless, this was meant for you. What do you say to Cautious?
(agree [WORDS], object WORDS, condition WORDS or pass)

[6] Cautious objects to Restless [2]:
  | You look well enough.
  [8] Restless objects to Cautious [6]:
    | I don't feel it.
Afraid, Restless is waiting for an answer. What do you say to Restless?
(agree [WORDS], object WORDS, condition WORDS or pass)

[6] Cautious objects to Restless [2]:
  | You look well enough.
  [8] Restless objects to Cautious [6]:
    | I don't feel it.
Cautious, Restless is waiting for an answer. What do you say to Restless?
(agree [WORDS], object WORDS, condition WORDS or pass)

[8] Restless objects to Cautious [6]:
  | I don't feel it.
Restless, nobody has answered you, and we won't move on without you. Do you stand by it?
(stand or withdraw)

[2] Restless says:
  | I'm wilting here.
  [6] Cautious objects to Restless [2]:
    | You look well enough.
    [7] Afraid agrees with Cautious [6]:
      | You do.
Restless, this was meant for you. What do you say to Cautious?
(agree [WORDS], object WORDS, condition WORDS or pass)

[6] Cautious objects to Restless [2]:
  | You look well enough.
  [7] Afraid agrees with Cautious [6]:
    | You do.
Cautious, you've been answered. Does your objection still stand?
(stand or withdraw)

[2] Restless says:
  | I'm wilting here.
Afraid, you haven't replied to Restless yet. What do you say to that?
(agree [WORDS], object WORDS, condition WORDS or pass)

A CHOIR OF ONE
Should I move?
Voices: Cautious, Restless, Afraid

THE CONVERSATION

[1] Cautious says:
  | We have no savings.

[2] Restless says:
  | I'm wilting here.

[3] Afraid says:
  | I'd know nobody there.

[4] Restless agrees with Cautious [1].

[5] Afraid gives no reply to Cautious [1].

[6] Cautious objects to Restless [2]:
  | You look well enough.

[7] Afraid agrees with Cautious [6]:
  | You do.

[8] Restless objects to Cautious [6]:
  | I don't feel it.

[9] Afraid gives no reply to Restless [8].

[10] Cautious gives no reply to Restless [8].

[11] Restless withdraws its objection [8].

[12] Restless gives no reply to Cautious [6].

[13] Cautious stands by its objection [6].

(It stops here, with more still to be heard.)

AGREED

Nothing.

REMAINING DISAGREEMENTS

[2] Restless says:
  | I'm wilting here.
  [6] Cautious objects to Restless [2]:
    | You look well enough.
