evaporating_c,condensing_c,mass_flow_kg_h,power_w
-25,20,59.3,1170
-25,30,57.4,1315
-25,40,55.1,1435
-20,20,73.0,1230
-20,30,71.0,1415
-20,40,68.7,1580
-20,50,65.9,1710
-10,20,105.9,1260
-10,30,104.0,1550
-10,40,101.7,1805
-10,50,98.9,2035
-10,60,95.6,2235
0,20,148.9,1155
0,30,147.1,1560
0,40,144.8,1935
0,50,142.0,2280
0,60,138.7,2595
10,20,204.9,840
10,30,203.1,1390
10,40,200.8,1905
10,50,198.0,2390
10,60,194.7,2845
15,30,236.2,1225
15,40,233.9,1820
15,50,231.1,2380
15,60,227.8,2910
