# A lap quilt, in centimeters. Sizes are finished ones, without seam allowances.
units cm
width 150
strip 4
widths 1.5 to 7 by 0.5
steps 0 to 2

fabric A #2a2356 Midnight
fabric B #523a7c Violet
fabric C #8d4a8e Plum
fabric D #cf5f84 Raspberry
fabric E #f2866c Coral
fabric F #fbb768 Apricot
fabric G #fde49a Butter
fabric H #ffffff Snow
fabric I #c3d8e8 Ice
fabric J #86a9c6 Glacier
fabric K #52799c Slate
fabric L #2f5a6e Teal
fabric M #1e4347 Pine
fabric N #14252f Shadow

# The sky, from the top down, and then the mountain.
tube AABBCCDDEEFFG HHIIJJKKLLMMN
