Should I move?
Cautious
Restless

We have no savings.
I'm wilting here.
agree
agree
pass
/join Afraid
I'd know nobody there.
agree
pass
agree
agree Nor would I.
pass
pass
pass
