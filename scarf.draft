# A rosepath scarf on four shafts.
[hem: 1+3 2+4] x6

[border:
  [rose: 1+2 "red" 2+3 3+4 1+4 3+4 2+3] x3
  1+2 "gold" x2
] x8

[hem: 1+3 2+4] x6
