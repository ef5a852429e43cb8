5 7
