/join Afraid
/end
