withdraw
/end
