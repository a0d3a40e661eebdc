This session won't be saved. To keep a journal, run: choir FILE

What are you torn about?

Who in you has a say? Name a voice on each line, such as Cautious or Restless.
Leave a line empty when they're all here.

Cautious, where do you stand? Write a line in your own words.

Restless, where do you stand? Write a line in your own words.

Loyal, where do you stand? Write a line in your own words.

[1] Cautious says:
  | We have no savings.
Restless, you haven't replied to Cautious yet. What do you say to that?
(agree [WORDS], object WORDS, condition WORDS or pass)

[1] Cautious says:
  | We have no savings.
  [4] Restless objects to Cautious [1]:
    | Savings can wait.
Cautious, Restless is waiting for an answer. What do you say to Restless?
(agree [WORDS], object WORDS, condition WORDS or pass)

[4] Restless objects to Cautious [1]:
  | Savings can wait.
  [5] Cautious objects to Restless [4]:
    | They can't.
Loyal, Cautious is waiting for an answer. What do you say to Cautious?
(agree [WORDS], object WORDS, condition WORDS or pass)

[4] Restless objects to Cautious [1]:
  | Savings can wait.
  [5] Cautious objects to Restless [4]:
    | They can't.
    [6] Loyal agrees with Cautious [5]:
      | True.
Restless, this was meant for you. What do you say to Cautious?
(agree [WORDS], object WORDS, condition WORDS or pass)

[5] Cautious objects to Restless [4]:
  | They can't.
  [6] Loyal agrees with Cautious [5]:
    | True.
Cautious, you've been answered. Does your objection still stand?
(stand or withdraw)

[4] Restless objects to Cautious [1]:
  | Savings can wait.
  [5] Cautious objects to Restless [4]:
    | They can't.
Restless, you've been answered. Does your objection still stand?
(stand or withdraw)

[2] Restless says:
  | I'm wilting here.
Loyal, you haven't replied to Restless yet. What do you say to that?
(agree [WORDS], object WORDS, condition WORDS or pass)

Nobody has accepted this wording of proposal 1 yet. Every voice will be asked.

[10] Loyal puts forward proposal 1:
  | Go in May.
Cautious, can you live with proposal 1?
(agree [WORDS], object WORDS, condition WORDS or pass)

[10] Loyal puts forward proposal 1:
  | Go in May.
  [11] Cautious objects to proposal 1 [10]:
    | Not this year.
Loyal, Cautious is waiting for an answer. What do you say to Cautious?
(agree [WORDS], object WORDS, condition WORDS or pass; you can first reword 1 WORDS)

[10] Loyal puts forward proposal 1:
  | Go in May.
Restless, can you live with proposal 1?
(agree [WORDS], object WORDS, condition WORDS or pass)

[10] Loyal puts forward proposal 1:
  | Go in May.
  [11] Cautious objects to proposal 1 [10]:
    | Not this year.
    [12] Loyal agrees with Cautious [11]:
      | It is soon.
Cautious, you've been answered. Can you live with proposal 1 now?
(agree [WORDS], object WORDS, condition WORDS or pass to stay as you are)

[10] Loyal puts forward proposal 1:
  | Go in May.
  [11] Cautious objects to proposal 1 [10]:
    | Not this year.
  Restless can live with it.
  Loyal hasn't decided.
Loyal, these are your words. Can you live with them yourself?
(agree [WORDS], object WORDS, condition WORDS or pass)

[2] Restless says:
  | I'm wilting here.
Loyal, you haven't replied to Restless yet. What do you say to that?
(agree [WORDS], object WORDS, condition WORDS or pass)

You've decided on proposal 1.

[10] Loyal puts forward proposal 1:
  | Go in May.
[5] Cautious objects to Restless [4]:
  | They can't.
  [6] Loyal agrees with Cautious [5]:
    | True.
Cautious, proposal 1 has been decided on. Does your objection still stand?
(stand or withdraw)

[10] Loyal puts forward proposal 1:
  | Go in May.
[4] Restless objects to Cautious [1]:
  | Savings can wait.
  [5] Cautious objects to Restless [4]:
    | They can't.
Restless, proposal 1 has been decided on. Does your objection still stand?
(stand or withdraw)

[2] Restless says:
  | I'm wilting here.
Loyal, you haven't replied to Restless yet. What do you say to that?
(agree [WORDS], object WORDS, condition WORDS or pass)

A CHOIR OF ONE
Should I move?
Voices: Cautious, Restless, Loyal

THE CONVERSATION

[1] Cautious says:
  | We have no savings.

[2] Restless says:
  | I'm wilting here.

[3] Loyal says:
  | Mum needs me.

[4] Restless objects to Cautious [1]:
  | Savings can wait.

[5] Cautious objects to Restless [4]:
  | They can't.

[6] Loyal agrees with Cautious [5]:
  | True.

[7] Restless gives no reply to Cautious [5].

[8] Cautious stands by its objection [5].

[9] Restless stands by its objection [4].

[10] Loyal puts forward proposal 1:
  | Go in May.

[11] Cautious objects to proposal 1 [10]:
  | Not this year.

[12] Loyal agrees with Cautious [11]:
  | It is soon.

[13] Restless agrees with proposal 1 [10].

[14] Cautious gives no reply to proposal 1 [10].

[15] Loyal gives no reply to proposal 1 [10].

[16] (You decide on proposal 1 [10].)

[17] Cautious stands by its objection [5].

[18] Restless withdraws its objection [4].

(It stops here, with more still to be heard.)

DECIDED

[10] Loyal puts forward proposal 1:
  | Go in May.
  It isn't agreed: there's no yes from Cautious, Loyal.

AGREED

Nothing.

REMAINING DISAGREEMENTS

[10] Loyal puts forward proposal 1:
  | Go in May.
  [11] Cautious objects to proposal 1 [10]:
    | Not this year.
  Restless can live with it.
  Loyal hasn't decided.
