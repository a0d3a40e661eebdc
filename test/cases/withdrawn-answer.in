Should I move?
Cautious
Restless

We have no savings.
I'm wilting here.
propose Go in May.
object Too dear.
object It is cheap.
pass
withdraw
/status
/drop 1
pass
stand
agree I'll sell the car.
agree
/end
