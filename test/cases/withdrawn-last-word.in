Should I move?
Cautious
Restless

We have no savings.
I'm wilting here.
propose Go in May.
object Too dear.
object It is cheap.
object Not for us.
agree
stand
pass
agree
/decide 1
withdraw
agree I'll sell the car.
revisit 1
/end
