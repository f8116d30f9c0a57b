units cm
width 30
strip 3.5
widths 3, 6, 9
steps 1 to 2
turn yes
fabric-width 20
fabric W #fbf3e4 Cream
fabric R #d23c55 Red
fabric N #2b1b45 Night
fabric S #6f93c4 Cornflower
have W 2 strips
have R 0.25 m
have N 3 strips
have S 15 cm
