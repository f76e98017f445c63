
296034433 15634 33 3 4525
