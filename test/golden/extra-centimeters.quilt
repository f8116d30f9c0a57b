extra 7.5
units cm
width 24
strip 5
widths 2, 4, 6
steps 1 to 1
fabric-width 20
fabric W #fbf3e4 Cream
fabric R #d23c55 Red
fabric N #2b1b45 Night
fabric S #6f93c4 Cornflower
tube WRRN
