Picking up where you left off: Should I move?
/script shows it all so far.

Afraid, where do you stand? Write a line in your own words.

[1] Cautious says:
  | We have no savings.
Afraid, you haven't replied to Cautious yet. What do you say to that?
(agree [WORDS], object WORDS, condition WORDS or pass)

[2] Restless says:
  | I'm wilting here.
Afraid, you haven't replied to Restless yet. What do you say to that?
(agree [WORDS], object WORDS, condition WORDS or pass)

A CHOIR OF ONE
Should I move?
Voices: Cautious, Restless, Afraid

THE CONVERSATION

[1] Cautious says:
  | We have no savings.

[2] Restless says:
  | I'm wilting here.

[3] Restless objects to Cautious [1]:
  | Savings can wait.

[4] Cautious agrees with Restless [3]:
  | They can, a little.

[5] Cautious agrees with Restless [2].

[6] Restless says:
  | I mean it.

[7] Cautious objects to Restless [6]:
  | Not yet.

[8] Restless objects to Cautious [7]:
  | Then when?

[9] Cautious agrees with Restless [8].

[10] Cautious stands by its objection [7].

[11] (You bring in Afraid.)

[12] Afraid says:
  | I'd know nobody there.

[13] Afraid agrees with Cautious [1].

(It stops here, with more still to be heard.)

AGREED

Nothing.

REMAINING DISAGREEMENTS

[6] Restless says:
  | I mean it.
  [7] Cautious objects to Restless [6]:
    | Not yet.
