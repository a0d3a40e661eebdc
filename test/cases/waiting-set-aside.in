Should I move?
Cautious
Restless

We have no savings.
I'm wilting here.
propose Go in May.
object Too dear.
object It is cheap.
object Not for us.
agree
stand
pass
agree
/drop 1
propose Visit first.
agree
agree
/decide 2
withdraw
/end
/end
