width 18
strip 2
widths 2, 3, 4
steps 1 to 1
fabric-width 10 1/2
fabric W #fbf3e4 Cream
fabric R #d23c55 Red
fabric N #2b1b45 Night
fabric S #6f93c4 Cornflower
have N 5 in
