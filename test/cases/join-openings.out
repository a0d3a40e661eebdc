This session won't be saved. To keep a journal, run: choir FILE

What are you torn about?

Who in you has a say? Name a voice on each line, such as Cautious or Restless.
Leave a line empty when they're all here.

Cautious, where do you stand? Write a line in your own words.

Restless, where do you stand? Write a line in your own words.

The loyal one has joined.

Restless, where do you stand? Write a line in your own words.

Afraid has joined.

Restless, where do you stand? Write a line in your own words.

The loyal one, where do you stand? Write a line in your own words.

Afraid, where do you stand? Write a line in your own words.

[1] Cautious says:
  | We have no savings.
Restless, you haven't replied to Cautious yet. What do you say to that?
(agree [WORDS], object WORDS, condition WORDS or pass)

A CHOIR OF ONE
Should I move?
Voices: Cautious, Restless, The loyal one, Afraid

THE CONVERSATION

[1] Cautious says:
  | We have no savings.

[2] (You bring in The loyal one.)

[3] (You bring in Afraid.)

[4] Restless says:
  | I'm wilting here.

[5] The loyal one says:
  | Mum needs me.

[6] Afraid says:
  | pass

(It stops here, with more still to be heard.)

AGREED

Nothing.

REMAINING DISAGREEMENTS

Nothing.
