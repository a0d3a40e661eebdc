Should I move?
Inner Child
​
Inner​ Child
Işık

We have no savings.
I'm wilting here.
/join Inner Child
/join inner  child‏
/join IŞIK
/join ​
/join Isik
/end
