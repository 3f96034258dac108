temperature,rate
900,0
1000,0.004
1050,0.015
1100,0.06
1140,0.16
1180,0.41
1200,0.64
1220,1
1240,1.55
1270,2.9
1320,7.7
