width 8
strip 2
widths 1, 2, 4
steps 0 to 1
fabric N navy Night
fabric W ivory Cream
tube NWWW
