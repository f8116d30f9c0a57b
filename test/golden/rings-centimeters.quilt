units cm
width 246
strip 5
widths 6, 9
steps 1 to 1
fabric A #ffffff White
fabric B #ff0000 Red
fabric C #000000 Black
