This session won't be saved. To keep a journal, run: choir FILE

What are you torn about?

Who in you has a say? Name a voice on each line, such as Cautious or Restless.
Leave a line empty when they're all here.

Cautious, where do you stand? Write a line in your own words.

Restless, where do you stand? Write a line in your own words.

Loyal, where do you stand? Write a line in your own words.

[1] Cautious says:
  | We have no savings.
Restless, you haven't replied to Cautious yet. What do you say to that?
(agree [WORDS], object WORDS, condition WORDS or pass)
There's no proposal with that number. Nothing was recorded. Try again, or /help.

Nobody has accepted this wording of proposal 1 yet. Every voice will be asked.

[4] Restless puts forward proposal 1:
  | Go in May.
Cautious, can you live with proposal 1?
(agree [WORDS], object WORDS, condition WORDS or pass)
Give the proposal's number, as in /decide 1 or /drop 1. Nothing was recorded. Try again, or /help.
Give the proposal's number, as in /decide 1 or /drop 1. Nothing was recorded. Try again, or /help.
That move takes no words, and they'd be lost. Nothing was recorded. Try again, or /help.
There's no proposal with that number. Nothing was recorded. Try again, or /help.
Cautious is still to be asked about proposal 1. Nothing was recorded. Try again, or /help.

[4] Restless puts forward proposal 1:
  | Go in May.
  [5] Cautious sets a condition for proposal 1 [4]:
    | Save first.
Restless, Cautious is waiting for an answer. What do you say to Cautious?
(agree [WORDS], object WORDS, condition WORDS or pass; you can first reword 1 WORDS)
Cautious is still waiting for an answer. Nothing was recorded. Try again, or /help.
Cautious is still waiting for an answer. Nothing was recorded. Try again, or /help.

[4] Restless puts forward proposal 1:
  | Go in May.
Loyal, can you live with proposal 1?
(agree [WORDS], object WORDS, condition WORDS or pass)
Cautious is still to be asked about proposal 1. Nothing was recorded. Try again, or /help.

[4] Restless puts forward proposal 1:
  | Go in May.
  [5] Cautious sets a condition for proposal 1 [4]:
    | Save first.
    [6] Restless agrees with Cautious [5].
Cautious, you've been answered. Can you live with proposal 1 now?
(agree [WORDS], object WORDS, condition WORDS or pass to stay as you are)

[4] Restless puts forward proposal 1:
  | Go in May.
  Cautious can live with it.
  Restless hasn't decided.
  Loyal can live with it.
Restless, these are your words. Can you live with them yourself?
(agree [WORDS], object WORDS, condition WORDS or pass)
Restless is still to be asked about proposal 1. Nothing was recorded. Try again, or /help.

Proposal 1 is agreed: every voice can live with it. Go on, or /end for the script.

[1] Cautious says:
  | We have no savings.
Loyal, you haven't replied to Cautious yet. What do you say to that?
(agree [WORDS], object WORDS, condition WORDS or pass)

You've decided on proposal 1.

[1] Cautious says:
  | We have no savings.
Loyal, you haven't replied to Cautious yet. What do you say to that?
(agree [WORDS], object WORDS, condition WORDS or pass)
You've already decided on proposal 1. Nothing was recorded. Try again, or /help.

Nobody has accepted this wording of proposal 2 yet. Every voice will be asked.

[11] Loyal puts forward proposal 2:
  | Stay.
Cautious, can you live with proposal 2?
(agree [WORDS], object WORDS, condition WORDS or pass)

Proposal 2 is set aside. To bring it back, a voice can reword or revisit it.

[1] Cautious says:
  | We have no savings.
Loyal, you haven't replied to Cautious yet. What do you say to that?
(agree [WORDS], object WORDS, condition WORDS or pass)
Proposal 2 has been set aside. Nothing was recorded. Try again, or /help.
Proposal 2 has been set aside. Nothing was recorded. Try again, or /help.

A CHOIR OF ONE
Should I move?
Voices: Cautious, Restless, Loyal

THE CONVERSATION

[1] Cautious says:
  | We have no savings.

[2] Restless says:
  | I'm wilting here.

[3] Loyal says:
  | Mum needs me.

[4] Restless puts forward proposal 1:
  | Go in May.

[5] Cautious sets a condition for proposal 1 [4]:
  | Save first.

[6] Restless agrees with Cautious [5].

[7] Loyal agrees with proposal 1 [4].

[8] Cautious agrees with proposal 1 [4].

[9] Restless agrees with proposal 1 [4].

[10] (You decide on proposal 1 [4].)

[11] Loyal puts forward proposal 2:
  | Stay.

[12] (You set aside proposal 2 [11].)

(It stops here, with more still to be heard.)

DECIDED

[4] Restless puts forward proposal 1:
  | Go in May.
  It is agreed.

AGREED

[4] Restless puts forward proposal 1:
  | Go in May.
  Every voice can live with it.

REMAINING DISAGREEMENTS

Nothing.

SET ASIDE

[11] Loyal puts forward proposal 2:
  | Stay.
  Cautious hasn't decided.
  Restless hasn't decided.
  Loyal hasn't decided.
