Should I move?
Cautious
Restless

We have no savings.
I'm wilting here.
propose Go in May.
agree
agree
/end now
/decide1
/ join Afraid
/sing[D
/drop[D
/drop x[D
/join A[D
/join /end
 /DECIDE	1: 
/Join  Afraid
/end
