Should I move?
Cautious
Restless
Loyal

We have no savings.
I'm wilting here.
Mum needs me.
/decide 1
propose Go in May.
/decide
/drop 0
/decide 1 today
/drop 2
/decide 1
condition Save first.
/decide 1
/drop 1
agree
/decide 1
agree
agree
/decide 1
agree
/decide 1
/decide 1
propose Stay.
/drop 2
/drop 2
/decide 2
/end
