1000001
