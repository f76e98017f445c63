
631320257 18997 39 2 4501
