
260125006 20073 44 2 4429
