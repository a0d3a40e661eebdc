Should I move?
Cautious
Restless

We have no savings.
I'm wilting here.
/join
/join RESTLESS
/join Afraid
/join afraid
I'd know nobody there.
/end
