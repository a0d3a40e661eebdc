Should I move?
Cautious
Restless

We have no savings.
I'm wilting here.
propose Go in May.
agree
agree
/decide 1
revisit 1
agree
revisit 1
condition Save first.
agree
agree
/status
/decide 1
reword 1 Go in June.
agree
agree
/decide 1
/drop 1
/end
