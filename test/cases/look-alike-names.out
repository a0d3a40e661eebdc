This session won't be saved. To keep a journal, run: choir FILE

What are you torn about?

Who in you has a say? Name a voice on each line, such as Cautious or Restless.
Leave a line empty when they're all here.
That needs some words.
There's already a voice with that name.

Inner Child, where do you stand? Write a line in your own words.

Işık, where do you stand? Write a line in your own words.

[1] Inner Child says:
  | We have no savings.
Işık, you haven't replied to Inner Child yet. What do you say to that?
(agree [WORDS], object WORDS, condition WORDS or pass)
There's already a voice with that name. Nothing was recorded. Try again, or /help.
There's already a voice with that name. Nothing was recorded. Try again, or /help.
There's already a voice with that name. Nothing was recorded. Try again, or /help.
Give the voice's name, as in /join Afraid. Nothing was recorded. Try again, or /help.

Isik has joined.

Isik, where do you stand? Write a line in your own words.

A CHOIR OF ONE
Should I move?
Voices: Inner Child, Işık, Isik

THE CONVERSATION

[1] Inner Child says:
  | We have no savings.

[2] Işık says:
  | I'm wilting here.

[3] (You bring in Isik.)

(It stops here, with more still to be heard.)

AGREED

Nothing.

REMAINING DISAGREEMENTS

Nothing.
