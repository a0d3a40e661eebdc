This session won't be saved. To keep a journal, run: choir FILE

What are you torn about?

Who in you has a say? Name a voice on each line, such as Cautious or Restless.
Leave a line empty when they're all here.

Cautious, where do you stand? Write a line in your own words.

Restless, where do you stand? Write a line in your own words.

[1] Cautious says:
  | We have no savings.
Restless, you haven't replied to Cautious yet. What do you say to that?
(agree [WORDS], object WORDS, condition WORDS or pass)

[2] Restless says:
  | I'm wilting here.
Cautious, you haven't replied to Restless yet. What do you say to that?
(agree [WORDS], object WORDS, condition WORDS or pass)

Restless, the floor is yours. Is there a way forward, or anything left unsaid?
(propose WORDS, say WORDS or pass)

Nobody has accepted this wording of proposal 1 yet. Every voice will be asked.

[5] Restless puts forward proposal 1:
  | Go in May.
Cautious, can you live with proposal 1?
(agree [WORDS], object WORDS, condition WORDS or pass)

[5] Restless puts forward proposal 1:
  | Go in May.
  [6] Cautious objects to proposal 1 [5]:
    | Too soon.
Restless, Cautious is waiting for an answer. What do you say to Cautious?
(agree [WORDS], object WORDS, condition WORDS or pass; you can first reword 1 WORDS)

[5] Restless puts forward proposal 1:
  | Go in May.
  [6] Cautious objects to proposal 1 [5]:
    | Too soon.
    [7] Restless agrees with Cautious [6].
Cautious, you've been answered. Can you live with proposal 1 now?
(agree [WORDS], object WORDS, condition WORDS or pass to stay as you are)

[5] Restless puts forward proposal 1:
  | Go in May.
  [6] Cautious objects to proposal 1 [5]:
    | Too soon.
  Restless hasn't decided.
Restless, these are your words. Can you live with them yourself?
(agree [WORDS], object WORDS, condition WORDS or pass)

Cautious, the floor is yours. Is there a way forward, or anything left unsaid?
(propose WORDS, say WORDS or pass)
(or as yourself: /decide N or /drop N)

Nobody has accepted this wording of proposal 2 yet. Every voice will be asked.

[10] Cautious puts forward proposal 2:
  | Try it for a month.
Restless, can you live with proposal 2?
(agree [WORDS], object WORDS, condition WORDS or pass)

[10] Cautious puts forward proposal 2:
  | Try it for a month.
  Cautious hasn't decided.
  Restless can live with it.
  [11] Restless agrees with proposal 2 [10]:
    | A month we can afford.
Cautious, these are your words. Can you live with them yourself?
(agree [WORDS], object WORDS, condition WORDS or pass)

Proposal 2 is agreed: every voice can live with it. Go on, or /end for the script.

Restless, the floor is yours. Is there a way forward, or anything left unsaid?
(propose WORDS, say WORDS or pass)
(or as yourself: /decide N or /drop N)

Cautious, the floor is yours. Is there a way forward, or anything left unsaid?
(propose WORDS, say WORDS or pass)
(or as yourself: /decide N or /drop N)

Proposal 1 is set aside. To bring it back, a voice can reword or revisit it.

Restless, the floor is yours. Is there a way forward, or anything left unsaid?
(propose WORDS, say WORDS or pass)
(or as yourself: /decide N or /drop N)

Cautious, the floor is yours. Is there a way forward, or anything left unsaid?
(propose WORDS, say WORDS or pass)
(or as yourself: /decide N or /drop N)

You've decided on proposal 2.

Restless, the floor is yours. Is there a way forward, or anything left unsaid?
(propose WORDS, say WORDS or pass)

Cautious, the floor is yours. Is there a way forward, or anything left unsaid?
(propose WORDS, say WORDS or pass)

Every voice has been heard, and none has anything to add.

A CHOIR OF ONE
Should I move?
Voices: Cautious, Restless

THE CONVERSATION

[1] Cautious says:
  | We have no savings.

[2] Restless says:
  | I'm wilting here.

[3] Restless agrees with Cautious [1].

[4] Cautious agrees with Restless [2].

[5] Restless puts forward proposal 1:
  | Go in May.

[6] Cautious objects to proposal 1 [5]:
  | Too soon.

[7] Restless agrees with Cautious [6].

[8] Cautious gives no reply to proposal 1 [5].

[9] Restless agrees with proposal 1 [5].

[10] Cautious puts forward proposal 2:
  | Try it for a month.

[11] Restless agrees with proposal 2 [10]:
  | A month we can afford.

[12] Cautious agrees with proposal 2 [10].

[13] (You set aside proposal 1 [5].)

[14] (You decide on proposal 2 [10].)

DECIDED

[10] Cautious puts forward proposal 2:
  | Try it for a month.
  It is agreed.

AGREED

[10] Cautious puts forward proposal 2:
  | Try it for a month.
  Every voice can live with it.
  [11] Restless agrees with proposal 2 [10]:
    | A month we can afford.

REMAINING DISAGREEMENTS

Nothing.

SET ASIDE

[5] Restless puts forward proposal 1:
  | Go in May.
  [6] Cautious objects to proposal 1 [5]:
    | Too soon.
  Restless can live with it.
