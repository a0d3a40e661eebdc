Should I move?
Cautious
Restless
Loyal

We have no savings.
I'm wilting here.
Mum needs me.
object Savings can wait.
object They can't.
agree True.
pass
stand
stand
propose Go in May.
object Not this year.
agree It is soon.
agree
pass
pass
/decide 1
stand
withdraw
/end
