Should I move?
Cautious
Restless

We have no savings.
I'm wilting here.
agree
agree
propose Go in May.
/drop 1
propose Try it for a month.
agree A month we can afford.
/join Afraid
I'd know nobody there.
/status
agree
agree
/decide 2
/end
