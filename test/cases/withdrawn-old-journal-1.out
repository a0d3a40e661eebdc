Picking up where you left off: Should I move?
/script shows it all so far.

[1] Işık says:
  | We have no savings.
  [3] IŞIK objects to Işık [1]:
    | Savings can wait.
ışık, IŞIK is waiting for an answer. What do you say to IŞIK?
(agree [WORDS], object WORDS, condition WORDS or pass)

Afraid has joined.

[1] Işık says:
  | We have no savings.
  [3] IŞIK objects to Işık [1]:
    | Savings can wait.
ışık, IŞIK is waiting for an answer. What do you say to IŞIK?
(agree [WORDS], object WORDS, condition WORDS or pass)

ışık, where do you stand? Write a line in your own words.

A CHOIR OF ONE
Should I move?
Voices: Işık, IŞIK, ışık, Afraid

THE CONVERSATION

[1] Işık says:
  | We have no savings.

[2] IŞIK says:
  | I'm wilting here.

[3] IŞIK objects to Işık [1]:
  | Savings can wait.

[4] Işık objects to IŞIK [3]:
  | They can't.

[5] IŞIK gives no reply to Işık [4].

[6] Işık withdraws its objection [4].

[7] (You bring in ışık.)

[8] (You bring in Afraid.)

[9] ışık agrees with IŞIK [3]:
  | A little, then.

(It stops here, with more still to be heard.)

AGREED

Nothing.

REMAINING DISAGREEMENTS

[1] Işık says:
  | We have no savings.
  [3] IŞIK objects to Işık [1]:
    | Savings can wait.
