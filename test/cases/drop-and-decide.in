Should I move?
Cautious
Restless

We have no savings.
I'm wilting here.
agree
agree
propose Go in May.
object Too soon.
agree
pass
agree
propose Try it for a month.
agree A month we can afford.
agree
pass
/drop 1
pass
/decide 2
pass
pass
