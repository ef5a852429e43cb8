3 4
