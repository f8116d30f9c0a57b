NN......
..NN....
....NN..
......NN
