width 4
strip 1
widths 2
steps 0 to 0
turn yes
tube ABCD
fabric A #ffffff White
fabric B #ff0000 Red
fabric C #0000ff Blue
fabric D #000000 Black
