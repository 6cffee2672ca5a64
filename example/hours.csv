outdoor_c,hours
-25,12
-20,48
-15,160
-10,390
-5,760
0,1350
5,1420
10,1380
15,1340
20,1900
