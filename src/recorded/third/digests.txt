b38555d71bc871db
78968a9c08993009
8568272146735c98
eb3fceb9da3c365e
d9773b6c637a2c14
89e0442ed822355c
2b388b3d60833f13
4ea31fb6cdfc4587
254a8f15ce808cb5
1f57699da1dc4600
2ecb729ecfc50d3a
9c134d5ddd07f1ab
0bd97977cad4e100
55146fc985d0da10
19064f693db74114
7b5a784d6fe944d6
f8cd1e2b03e27fbb
a8adcb2d9792d962
41c6976905c216d6
005bed1f472dfca9
68b186ec7fe07075
dc165a2f654411a6
ed9976e7ab62bfc7
e5e53a92ca4d3c81
af6d5ef51c3ace5a
be2036f6f0b86c7d
7b9d1105e78b4896
ae250b0e6ac32ea6
40abfa61b334bfb9
e4b07f94c2823bbe
8319e86bcc50209f
4963238d3cb04461
c45346e9fb507916
ac3c475698a00f9b
03e1ca152408c2cc
e0dfb018967e308b
66670611d15091ed
12a2a2e65096ef44
9ada40a5b3f6ff92
8a4678eb809d3e6b
a39848430f50a860
