width 6
strip 2
seam 3/8
widths 1 to 2 by 1/2
steps 1 to 1
fabric W #fbf3e4 Cream
fabric R #d23c55 Red
fabric N rgb(43, 27, 69) Night
fabric S #6f93c4 Cornflower
tube WRN
have S 1 yd
