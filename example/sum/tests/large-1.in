2000000000 2000000000
