Should I move?
Cautious
Restless
Afraid

We have no savings.
I'm wilting here.
I'd know nobody there.
agree
pass
object You look well enough.
agree You do.
object I don't feel it.
pass
pass
withdraw
pass
stand
/end
