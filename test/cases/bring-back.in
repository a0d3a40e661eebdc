Should I move?
Cautious
Restless

We have no savings.
I'm wilting here.
propose Go in May.
agree
/drop 1
propose Save up.
/drop 2
/status
revisit 1
agree
agree
reword 2 Save 200 a month.
agree
pass
/decide 2
/decide 1
/end
