KKWYYY
WWRWWW
RRWRRR
WWYWWW
YYKKKK
