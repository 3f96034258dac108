cone,temperature
04,1063
4,1162
5,1186
6,1222
7,1239
8,1249
10,1285
