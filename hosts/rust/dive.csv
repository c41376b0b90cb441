time_us,strength_db,difference_us
120927,132.1,1273
135927,123.4,1291
509263,134.2,1642
616847,116.8,1215
1913639,128.9,1275
1928639,119.9,1273
2820855,136.8,1259
2835855,130.9,1269
3306352,123.6,545
3321352,121.0,553
3712630,131.6,1247
3727630,123.4,1252
4506392,125.0,560
4521392,119.6,554
4614359,133.4,1224
4629359,127.9,1246
5489904,134.5,1269
5703276,123.5,559
5718276,117.0,576
6404579,133.2,1207
6419579,122.7,1227
6879552,125.4,612
6894552,122.1,592
7275211,128.5,1190
8119133,124.4,600
8134133,118.1,590
8539549,133.9,1363
9044227,132.6,1172
9059227,123.6,1179
9306422,121.1,618
9934265,130.3,1150
9949265,124.1,1163
10586783,124.5,645
10601783,116.9,618
11552422,126.0,-1289
11567422,121.4,-1268
11779680,123.5,665
11784264,132.8,1143
11794680,116.7,644
11799264,125.7,1113
12683366,128.2,1138
12698366,117.2,1142
12959600,123.9,632
12974600,122.0,649
13110046,120.6,-269
13561342,131.0,1100
13576342,123.5,1141
13682889,118.5,859
14213537,124.9,651
14420570,131.8,1098
14435570,123.8,1120
14900223,127.4,-1299
14915223,120.1,-1255
15363225,133.4,1120
15378225,129.6,1106
15405672,123.3,654
15420672,116.5,679
16279467,130.0,1090
16294467,125.5,1106
16534320,128.0,-1287
16549320,117.8,-1314
16591013,122.1,700
16606013,117.9,669
17192634,134.4,1102
17356069,122.0,1854
17791046,124.3,692
17806046,115.5,733
18075460,126.2,-1287
18090460,122.7,-1285
18996617,122.2,693
19691935,129.2,-1287
20145731,126.3,701
20160731,121.7,716
21232932,123.3,-1290
21247932,118.9,-1267
21343794,123.2,737
22532778,125.0,728
22547778,118.0,769
22763559,125.7,-1269
22778559,118.5,-1292
22861325,124.2,197
23673598,121.0,763
23688598,116.9,756
24393215,127.2,-1291
24408215,120.9,-1294
24876445,124.9,734
24891445,116.3,744
25459752,125.9,-417
25968288,123.0,-1284
25983288,113.5,-1286
26048334,125.8,783
26838089,116.7,-968
26920460,118.2,282
27134954,117.0,-580
27259944,126.0,776
27274944,120.8,757
27631053,125.3,1316
27654708,129.3,-1278
28504506,124.2,819
28519506,121.0,798
29140444,128.9,-1274
29321590,125.3,-396
29793676,124.9,813
29808676,118.9,800
