Should I move?
Cautious
Restless

We have no savings.
I'm wilting here.
propose Go in May.
agree
Agree.
propose Tell Mum.
pass
pass
/decide 2
/decide 1
object We never will.
/join Afraid
pass
agree We might not.
I'd know nobody there.
/end
