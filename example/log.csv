time,temperature
0:00,20
0:15,40
0:30,60
0:45,80
1:00,100
1:15,100
1:30,100
1:45,145
2:00,190
2:15,235
2:30,280
2:45,325
3:00,370
3:15,415
3:30,460
3:45,505
4:00,550
4:15,595
4:30,640
4:45,685
5:00,730
5:15,766
5:30,802
5:45,837
6:00,873
6:15,909
6:30,945
6:45,981
7:00,1016
7:15,1052
7:30,1088
7:35,1100
7:45,1107
8:00,1117
8:15,1127
8:30,1137
8:45,1147
9:00,1157
9:15,1167
9:30,1177
9:45,1187
10:00,1197
10:15,1207
10:20,1210
10:25,1213
10:30,1217
10:35,1220
10:40,1220
10:45,1220
10:50,1220
10:55,1186
11:00,1152
11:05,1118
11:10,1084
11:15,1050
11:30,1050
11:35,1050
11:45,1000
12:00,925
12:05,900
12:15,870
12:30,825
12:45,780
13:00,735
13:05,720
