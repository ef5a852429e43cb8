35
