I'd know nobody there.
agree
/end
