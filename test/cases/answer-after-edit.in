Should I move?
Cautious
Restless

We have no savings.
I'm wilting here.
propose Go in May.
object Too dear.
reword 1 Go in June.
agree I'll sell the car to pay for it.
agree
agree
reword 1 Go in July.
/end
