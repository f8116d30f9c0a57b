width 67 1/2
strip 2
widths 2 1/2, 3
steps 1 to 1
fabric A #ffffff White
fabric B #ff0000 Red
fabric C #000000 Black
