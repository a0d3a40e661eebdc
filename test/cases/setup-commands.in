Should I move?
Cautious

/status
/decide x
/join
/join A[D
/sing
A[D
Restless

/HELP
/sing
We have no savings.
I'm wilting here.
/end
