This session won't be saved. To keep a journal, run: choir FILE

What are you torn about?

Who in you has a say? Name a voice on each line, such as Cautious or Restless.
Leave a line empty when they're all here.
A choir needs at least two voices.
First name the decision and the voices, or /end to leave.
First name the decision and the voices, or /end to leave.
First name the decision and the voices, or /end to leave.
First name the decision and the voices, or /end to leave.
The commands are /help, /status, /script, /decide N, /drop N, /join NAME and /end.
That line has a control character in it, perhaps from an arrow key.

Cautious, where do you stand? Write a line in your own words.

Write as the voice that's being asked. An opening takes no move: the whole line is its words.
After the openings, begin the line with the voice's move.
When a line is replayed to a voice:
  agree [WORDS]      it can live with the line that was replayed
  object WORDS       it can't
  condition WORDS    it could, if something changed
  pass               it gives no reply, which never counts as agreeing
When a voice is asked about its own objection:
  stand              it still objects
  withdraw           it takes the objection back
On any turn after the openings (a question that's owed comes back, but may not be next):
  propose WORDS      put forward a proposal, which every voice will be asked about
  reword N WORDS     edit proposal N, so that every voice has to accept it again
  revisit N          have this voice asked about proposal N again
  say WORDS          add a line, which the other voices will hear later
As yourself:
  /decide N          decide on proposal N, agreed or not, once every voice has been asked
  /drop N            set proposal N aside, until a voice rewords or revisits it
  /join NAME         bring in another voice; any decision lapses, since it wasn't asked
  /status            show what's agreed and what isn't
  /script            show the conversation so far
  /end               end the session, and print the script
  /help              show this

Cautious, where do you stand? Write a line in your own words.
The commands are /help, /status, /script, /decide N, /drop N, /join NAME and /end.

Restless, where do you stand? Write a line in your own words.

[1] Cautious says:
  | We have no savings.
Restless, you haven't replied to Cautious yet. What do you say to that?
(agree [WORDS], object WORDS, condition WORDS or pass)

A CHOIR OF ONE
Should I move?
Voices: Cautious, Restless

THE CONVERSATION

[1] Cautious says:
  | We have no savings.

[2] Restless says:
  | I'm wilting here.

(It stops here, with more still to be heard.)

AGREED

Nothing.

REMAINING DISAGREEMENTS

Nothing.
