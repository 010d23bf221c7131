odometer_km,latitude,longitude
0.0,-19.20000,15.90000
0.1,-19.19968,15.90089
0.2,-19.19953,15.90183
0.3,-19.19941,15.90277
0.4,-19.19924,15.90371
0.5,-19.19903,15.90463
0.6,-19.19887,15.90557
0.7,-19.19870,15.90650
0.8,-19.19847,15.90743
0.9,-19.19835,15.90837
1.0,-19.19833,15.90932
1.1,-19.19844,15.91027
1.2,-19.19853,15.91122
1.3,-19.19868,15.91215
1.4,-19.19890,15.91308
1.5,-19.19905,15.91402
1.6,-19.19933,15.91492
1.7,-19.19970,15.91579
1.8,-19.20030,15.91650
1.9,-19.20092,15.91719
2.0,-19.20153,15.91789
2.1,-19.20223,15.91848
2.2,-19.20295,15.91906
2.3,-19.20371,15.91957
2.4,-19.20445,15.92012
2.5,-19.20520,15.92064
2.6,-19.20599,15.92108
2.7,-19.20682,15.92147
2.8,-19.20763,15.92186
2.9,-19.20840,15.92236
3.0,-19.20919,15.92281
3.1,-19.20999,15.92325
3.2,-19.21082,15.92362
3.3,-19.21165,15.92398
3.4,-19.21251,15.92426
3.5,-19.21336,15.92456
3.6,-19.21421,15.92487
3.7,-19.21508,15.92514
3.8,-19.21590,15.92554
3.9,-19.21670,15.92597
4.0,-19.21747,15.92645
4.1,-19.21833,15.92674
4.2,-19.21917,15.92708
4.3,-19.22002,15.92739
4.4,-19.22088,15.92768
4.5,-19.22171,15.92803
4.6,-19.22246,15.92856
4.7,-19.22326,15.92900
4.8,-19.22402,15.92951
4.9,-19.22480,15.92998
5.0,-19.22550,15.93058
5.1,-19.22616,15.93122
5.2,-19.22689,15.93178
5.3,-19.22767,15.93226
5.4,-19.22835,15.93288
5.5,-19.22891,15.93363
5.6,-19.22946,15.93438
5.7,-19.23005,15.93510
5.8,-19.23062,15.93584
5.9,-19.23118,15.93658
6.0,-19.23162,15.93741
6.1,-19.23209,15.93823
6.2,-19.23260,15.93901
6.3,-19.23303,15.93985
6.4,-19.23328,15.94076
6.5,-19.23344,15.94170
6.6,-19.23365,15.94262
6.7,-19.23366,15.94358
6.8,-19.23366,15.94453
6.9,-19.23355,15.94547
7.0,-19.23341,15.94642
7.1,-19.23325,15.94735
7.2,-19.23307,15.94829
7.3,-19.23300,15.94923
7.4,-19.23290,15.95018
7.5,-19.23287,15.95113
7.6,-19.23273,15.95207
7.7,-19.23248,15.95299
7.8,-19.23221,15.95390
7.9,-19.23165,15.95464
8.0,-19.23108,15.95538
8.1,-19.23051,15.95611
8.2,-19.22983,15.95674
8.3,-19.22918,15.95740
8.4,-19.22849,15.95800
8.5,-19.22766,15.95839
8.6,-19.22684,15.95878
8.7,-19.22599,15.95909
8.8,-19.22514,15.95938
8.9,-19.22428,15.95968
9.0,-19.22347,15.96010
9.1,-19.22266,15.96050
9.2,-19.22184,15.96088
9.3,-19.22102,15.96128
9.4,-19.22014,15.96147
9.5,-19.21929,15.96179
9.6,-19.21841,15.96198
9.7,-19.21753,15.96220
9.8,-19.21664,15.96231
9.9,-19.21574,15.96233
10.0,-19.21484,15.96233
10.1,-19.21396,15.96253
10.2,-19.21309,15.96278
10.3,-19.21221,15.96294
10.4,-19.21132,15.96306
10.5,-19.21042,15.96307
10.6,-19.20952,15.96309
10.7,-19.20862,15.96308
10.8,-19.20772,15.96316
10.9,-19.20682,15.96311
11.0,-19.20593,15.96307
11.1,-19.20503,15.96299
11.2,-19.20414,15.96289
11.3,-19.20324,15.96291
11.4,-19.20234,15.96298
11.5,-19.20145,15.96314
11.6,-19.20059,15.96342
11.7,-19.19977,15.96381
11.8,-19.19891,15.96406
11.9,-19.19806,15.96438
12.0,-19.19717,15.96454
12.1,-19.19629,15.96475
12.2,-19.19549,15.96518
12.3,-19.19468,15.96560
12.4,-19.19387,15.96601
12.5,-19.19308,15.96646
12.6,-19.19231,15.96695
12.7,-19.19155,15.96746
12.8,-19.19077,15.96795
12.9,-19.19009,15.96856
13.0,-19.18947,15.96925
13.1,-19.18886,15.96995
13.2,-19.18829,15.97069
13.3,-19.18779,15.97148
13.4,-19.18739,15.97233
13.5,-19.18702,15.97320
13.6,-19.18673,15.97410
13.7,-19.18642,15.97499
13.8,-19.18603,15.97586
13.9,-19.18565,15.97672
14.0,-19.18541,15.97764
14.1,-19.18529,15.97858
14.2,-19.18520,15.97953
14.3,-19.18509,15.98047
14.4,-19.18505,15.98142
14.5,-19.18520,15.98236
14.6,-19.18547,15.98327
14.7,-19.18568,15.98420
14.8,-19.18591,15.98512
14.9,-19.18603,15.98606
15.0,-19.18610,15.98701
15.1,-19.18626,15.98795
15.2,-19.18649,15.98887
15.3,-19.18686,15.98974
15.4,-19.18736,15.99053
15.5,-19.18793,15.99126
15.6,-19.18860,15.99190
15.7,-19.18922,15.99259
15.8,-19.18977,15.99334
15.9,-19.19038,15.99404
16.0,-19.19116,15.99452
16.1,-19.19194,15.99499
16.2,-19.19265,15.99557
16.3,-19.19339,15.99613
16.4,-19.19419,15.99655
16.5,-19.19494,15.99708
16.6,-19.19573,15.99753
16.7,-19.19650,15.99803
16.8,-19.19732,15.99841
16.9,-19.19817,15.99874
17.0,-19.19901,15.99906
17.1,-19.19990,15.99921
17.2,-19.20077,15.99945
17.3,-19.20161,15.99979
17.4,-19.20249,15.99998
17.5,-19.20334,16.00029
17.6,-19.20423,16.00042
17.7,-19.20512,16.00061
17.8,-19.20596,16.00094
17.9,-19.20679,16.00130
18.0,-19.20762,16.00166
18.1,-19.20845,16.00203
18.2,-19.20926,16.00244
18.3,-19.21011,16.00277
18.4,-19.21083,16.00333
18.5,-19.21153,16.00394
18.6,-19.21222,16.00455
18.7,-19.21300,16.00502
18.8,-19.21366,16.00566
18.9,-19.21430,16.00634
19.0,-19.21486,16.00708
19.1,-19.21539,16.00785
19.2,-19.21597,16.00858
19.3,-19.21657,16.00928
19.4,-19.21725,16.00990
19.5,-19.21786,16.01061
19.6,-19.21846,16.01132
19.7,-19.21910,16.01199
19.8,-19.21974,16.01265
19.9,-19.22031,16.01339
20.0,-19.22091,16.01410
20.1,-19.22137,16.01492
20.2,-19.22191,16.01568
20.3,-19.22239,16.01648
20.4,-19.22279,16.01734
20.5,-19.22314,16.01822
20.6,-19.22348,16.01910
20.7,-19.22389,16.01994
20.8,-19.22419,16.02084
20.9,-19.22436,16.02178
21.0,-19.22450,16.02272
21.1,-19.22447,16.02367
21.2,-19.22423,16.02459
21.3,-19.22403,16.02552
21.4,-19.22376,16.02642
21.5,-19.22353,16.02735
21.6,-19.22316,16.02821
21.7,-19.22254,16.02890
21.8,-19.22194,16.02961
21.9,-19.22135,16.03033
22.0,-19.22085,16.03112
22.1,-19.22035,16.03191
22.2,-19.21982,16.03269
22.3,-19.21929,16.03345
22.4,-19.21868,16.03415
22.5,-19.21803,16.03481
22.6,-19.21727,16.03532
22.7,-19.21653,16.03585
22.8,-19.21572,16.03629
22.9,-19.21490,16.03666
23.0,-19.21409,16.03708
23.1,-19.21331,16.03755
23.2,-19.21246,16.03788
23.3,-19.21169,16.03837
23.4,-19.21087,16.03875
23.5,-19.21006,16.03916
23.6,-19.20926,16.03961
23.7,-19.20845,16.04001
23.8,-19.20762,16.04038
23.9,-19.20684,16.04085
24.0,-19.20606,16.04133
24.1,-19.20527,16.04178
24.2,-19.20439,16.04200
24.3,-19.20350,16.04212
24.4,-19.20262,16.04234
24.5,-19.20175,16.04256
24.6,-19.20086,16.04267
24.7,-19.19996,16.04271
24.8,-19.19906,16.04275
24.9,-19.19817,16.04287
25.0,-19.19728,16.04304
