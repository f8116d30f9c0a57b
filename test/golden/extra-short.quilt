width 8
strip 2
widths 1, 2, 3
steps 1 to 1
fabric-width 10
fabric W #fbf3e4 Cream
fabric R #d23c55 Red
fabric N #2b1b45 Night
fabric S #6f93c4 Cornflower
have N 6 1/2 in
extra 2
