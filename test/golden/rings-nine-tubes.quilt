width 120
strip 2
widths 2 3/4, 3 1/2, 3 3/4, 7 1/4
steps 1 to 1
fabric-width 15
fabric A #ffffff White
fabric B #ff0000 Red
fabric C #000000 Black
