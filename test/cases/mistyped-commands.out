This session won't be saved. To keep a journal, run: choir FILE

What are you torn about?

Who in you has a say? Name a voice on each line, such as Cautious or Restless.
Leave a line empty when they're all here.

Cautious, where do you stand? Write a line in your own words.

Restless, where do you stand? Write a line in your own words.

[1] Cautious says:
  | We have no savings.
Restless, you haven't replied to Cautious yet. What do you say to that?
(agree [WORDS], object WORDS, condition WORDS or pass)

Nobody has accepted this wording of proposal 1 yet. Every voice will be asked.

[3] Restless puts forward proposal 1:
  | Go in May.
Cautious, can you live with proposal 1?
(agree [WORDS], object WORDS, condition WORDS or pass)

[3] Restless puts forward proposal 1:
  | Go in May.
  Cautious can live with it.
  Restless hasn't decided.
Restless, these are your words. Can you live with them yourself?
(agree [WORDS], object WORDS, condition WORDS or pass)

Proposal 1 is agreed: every voice can live with it. Go on, or /end for the script.

[1] Cautious says:
  | We have no savings.
Restless, you haven't replied to Cautious yet. What do you say to that?
(agree [WORDS], object WORDS, condition WORDS or pass)
The commands are /help, /status, /script, /decide N, /drop N, /join NAME and /end.
The commands are /help, /status, /script, /decide N, /drop N, /join NAME and /end.
The commands are /help, /status, /script, /decide N, /drop N, /join NAME and /end.
The commands are /help, /status, /script, /decide N, /drop N, /join NAME and /end.
The commands are /help, /status, /script, /decide N, /drop N, /join NAME and /end.
That line has a control character in it, perhaps from an arrow key. Nothing was recorded. Try again, or /help.
That line has a control character in it, perhaps from an arrow key. Nothing was recorded. Try again, or /help.
Give the voice's name, as in /join Afraid. Nothing was recorded. Try again, or /help.

You've decided on proposal 1.

[1] Cautious says:
  | We have no savings.
Restless, you haven't replied to Cautious yet. What do you say to that?
(agree [WORDS], object WORDS, condition WORDS or pass)

Afraid has joined.
Your decision on proposal 1 has lapsed.

Afraid, where do you stand? Write a line in your own words.

A CHOIR OF ONE
Should I move?
Voices: Cautious, Restless, Afraid

THE CONVERSATION

[1] Cautious says:
  | We have no savings.

[2] Restless says:
  | I'm wilting here.

[3] Restless puts forward proposal 1:
  | Go in May.

[4] Cautious agrees with proposal 1 [3].

[5] Restless agrees with proposal 1 [3].

[6] (You decide on proposal 1 [3].)

[7] (You bring in Afraid.)

(It stops here, with more still to be heard.)

AGREED

Nothing.

REMAINING DISAGREEMENTS

[3] Restless puts forward proposal 1:
  | Go in May.
  Cautious can live with it.
  Restless can live with it.
  Afraid hasn't decided.
