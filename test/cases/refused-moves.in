Should I move?
Cautious
Restless

We have no savings.
I'm wilting here.
propose Go in May.
yes
object
agree (If we save)
pass for now
stand
reword 1 Go in May.
object A[D
OBJECT: Too dear.
/end
say Look, a bird.
/script
/end
/end
