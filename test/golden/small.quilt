width 6
strip 2
widths 1 to 3 by 1
steps 1 to 2
turn yes
fabric-width 6
fabric K black Black
fabric W white White
fabric R red Red
fabric Y yellow Yellow
fabric X gray Not in the tube
tube KWRWY
