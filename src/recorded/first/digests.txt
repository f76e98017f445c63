b689468a67950c2d
78968a9c08993009
2feedd2bf2774a6c
0cc7296c18601456
a4d00c9bfb4f3f89
3efbb3c4655e0195
2b388b3d60833f13
953fa154582ea24b
02072d4b9a9d1046
33a657045113c3b2
f2e885131b66ca79
60e3631b6e1065eb
064ca02d6d3187c5
dc847a555fe1e5c5
0cc10ecb7b012420
7ca1ba3de26fc2f3
f8cd1e2b03e27fbb
6b80f201cdcb8950
8483fbe50c339993
c38c50a4360f0032
c798d57257a9d161
dc165a2f654411a6
db5380dfb14d8e90
0613a38f51b96cbe
af6d5ef51c3ace5a
2b97374e2a497b7f
0bb4e8ef5ee0cae3
ae250b0e6ac32ea6
cd8ae6da30db6af9
c485740321c4254c
8319e86bcc50209f
f96129e1c3ef9390
4d2e47c47e598a4b
0dc91ffdc3404707
7ef52c9cdcb826b1
e0dfb018967e308b
90df7e9d2efcf8ea
9dbbbfc2055196f0
a474d6d3af648c4d
8a4678eb809d3e6b
a39848430f50a860
