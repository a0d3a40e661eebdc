Should I move?
Cautious
Restless

We have no savings.
/join   The loyal one 
/join Afraid
I'm wilting here.
Mum needs me.
pass
/end
