# A wall hanging, in inches. Sizes are finished ones, without seam allowances.
width 36
strip 1 1/2
widths 1/2 to 2 1/2 by 1/4
steps 1 to 2

fabric W #fbf3e4 Cream
fabric B #f7cfc6 Blush
fabric P #ee8f9a Rose
fabric R #d23c55 Red
fabric M #86193f Wine
fabric N #2b1b45 Night
fabric I #3a4a8c Indigo
fabric S #6f93c4 Cornflower
fabric L #bcd6e6 Mist

tube WBPRMNISL WBPRMNISL WBPRMNISL
