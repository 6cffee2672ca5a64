temperature_c,pressure_kpa,liquid_kj_kg,vapor_kj_kg,vapor_cp_kj_kg_k
-40,175,142,406,0.86
-30,270,156,411,0.92
-20,400,170,415,0.98
-10,573,185,418,1.05
0,798,200,421,1.13
10,1085,215,424,1.24
20,1443,232,426,1.38
30,1884,248,426,1.57
40,2419,266,425,1.88
50,3063,286,422,2.44
60,3834,309,413,3.90
