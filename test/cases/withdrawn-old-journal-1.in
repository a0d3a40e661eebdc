/join Afraid
agree A little, then.
/end
