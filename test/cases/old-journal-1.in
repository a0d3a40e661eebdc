propose Stay.
/drop 2
/decide 1
/end
