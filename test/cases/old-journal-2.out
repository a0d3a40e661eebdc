Picking up where you left off: Should I move?
/script shows it all so far.

[8] Restless puts forward proposal 1:
  | Go in May.
[3] Restless objects to Cautious [1]:
  | Savings can wait.
  [4] Cautious objects to Restless [3]:
    | They can't.
Restless, proposal 1 has been decided on. Does your objection still stand?
(stand or withdraw)

Cautious, the floor is yours. Is there a way forward, or anything left unsaid?
(propose WORDS, say WORDS or pass)

A CHOIR OF ONE
Should I move?
Voices: Cautious, Restless

THE CONVERSATION

[1] Cautious says:
  | We have no savings.

[2] Restless says:
  | I'm wilting here.

[3] Restless objects to Cautious [1]:
  | Savings can wait.

[4] Cautious objects to Restless [3]:
  | They can't.

[5] Restless agrees with Cautious [4].

[6] Restless stands by its objection [3].

[7] Cautious agrees with Restless [2].

[8] Restless puts forward proposal 1:
  | Go in May.

[9] Cautious agrees with proposal 1 [8].

[10] Restless agrees with proposal 1 [8].

[11] Cautious puts forward proposal 2:
  | Stay.

[12] (You set aside proposal 2 [11].)

[13] (You decide on proposal 1 [8].)

[14] Restless withdraws its objection [3].

DECIDED

[8] Restless puts forward proposal 1:
  | Go in May.
  It is agreed.

AGREED

[8] Restless puts forward proposal 1:
  | Go in May.
  Every voice can live with it.

REMAINING DISAGREEMENTS

Nothing.

SET ASIDE

[11] Cautious puts forward proposal 2:
  | Stay.
  Cautious hasn't decided.
  Restless hasn't decided.
