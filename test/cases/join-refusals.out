This session won't be saved. To keep a journal, run: choir FILE

What are you torn about?

Who in you has a say? Name a voice on each line, such as Cautious or Restless.
Leave a line empty when they're all here.

Cautious, where do you stand? Write a line in your own words.

Restless, where do you stand? Write a line in your own words.

[1] Cautious says:
  | We have no savings.
Restless, you haven't replied to Cautious yet. What do you say to that?
(agree [WORDS], object WORDS, condition WORDS or pass)
Give the voice's name, as in /join Afraid. Nothing was recorded. Try again, or /help.
There's already a voice with that name. Nothing was recorded. Try again, or /help.

Afraid has joined.

Afraid, where do you stand? Write a line in your own words.
There's already a voice with that name. Nothing was recorded. Try again, or /help.

[1] Cautious says:
  | We have no savings.
Restless, you haven't replied to Cautious yet. What do you say to that?
(agree [WORDS], object WORDS, condition WORDS or pass)

A CHOIR OF ONE
Should I move?
Voices: Cautious, Restless, Afraid

THE CONVERSATION

[1] Cautious says:
  | We have no savings.

[2] Restless says:
  | I'm wilting here.

[3] (You bring in Afraid.)

[4] Afraid says:
  | I'd know nobody there.

(It stops here, with more still to be heard.)

AGREED

Nothing.

REMAINING DISAGREEMENTS

Nothing.
