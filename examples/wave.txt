................................................
................................................
................................................
................................................
................................................
................................................
................................................
................................................
.....................NNNNNN.....................
....................NN....NN....................
..................NN........NN..................
.................NN..........NN.................
................NN............NN................
N..............NN..............NN..............N
NN............NN................NN............NN
.NN..........NN..................NN..........NN.
..NN........NN....................NN........NN..
....NN....NN........................NN....NN....
.....NNNNNN..........................NNNNNN.....
................................................
................................................
................................................
................................................
................................................
................................................
................................................
................................................
