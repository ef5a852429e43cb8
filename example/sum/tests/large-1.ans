-294967296
