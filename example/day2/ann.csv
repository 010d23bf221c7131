odometer_km,species,size,distance_m,bearing
0.8,gemsbok,1,130,355
0.8,unknown,17,410,355
0.9,giraffe,7,230,110
1.5,kudu,3,170,20
1.5,kudu,5,40,195
2.4,zebra,5,420,275
3.1,gemsbok,2,10,70
3.1,gemsbok,4,370,235
4.5,giraffe,3,0,240
5.1,kudu,1,160,140
5.8,wildebeest,38,140,35
6.6,wildebeest,10,370,175
6.9,kudu,3,80,350
7.5,zebra,15,190,0
7.9,gemsbok,3,190,340
8.0,unknown,22,500,315
8.0,giraffe,3,80,140
8.5,giraffe,3,100,110
8.5,unknown,17,330,115
8.6,wildebeest,14,110,105
10.4,giraffe,5,130,50
10.6,kudu,4,100,340
11.0,zebra,25,490,260
11.2,kudu,4,390,95
11.6,giraffe,1,260,110
11.9,wildebeest,6,280,340
12.5,wildebeest,25,390,170
16.0,gemsbok,5,460,255
15.8,zebra,15,170,220
16.9,springbok,12,220,145
17.5,wildebeest,5,130,120
18.7,wildebeest,8,220,225
18.9,wildebeest,21,110,100
19.5,kudu,7,360,40
20.6,springbok,73,130,20
20.7,springbok,23,130,195
21.6,gemsbok,3,260,310
22.1,wildebeest,4,220,335
23.3,giraffe,2,240,320
24.1,wildebeest,21,250,190
24.0,springbok,7,100,30
24.1,zebra,3,100,100
