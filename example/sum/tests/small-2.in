-5 5
