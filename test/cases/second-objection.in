Should I move?
Cautious
Restless

We have no savings.
I'm wilting here.
propose Go in May.
object Too dear.
agree It is, a bit.
condition Only if it's near Mum.
/status
pass
withdraw
/status
agree
/end
