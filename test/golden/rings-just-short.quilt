width 17
strip 2
widths 1 1/2, 2 1/2, 3 1/2, 4 1/2
steps 1 to 1
fabric-width 9 15/16
fabric A #ffffff White
fabric B #ff0000 Red
fabric C #000000 Black
