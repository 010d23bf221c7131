odometer_km,species,size,distance_m,bearing
0.7,springbok,6,300,160
0.7,gemsbok,1,150,30
0.8,unknown,17,330,355
2.0,wildebeest,21,460,225
2.1,zebra,4,340,240
2.7,giraffe,2,90,140
3.0,gemsbok,1,190,240
3.2,gemsbok,3,290,245
4.4,giraffe,3,100,155
4.7,springbok,43,120,235
5.3,kudu,1,20,50
5.8,wildebeest,36,140,40
6.5,giraffe,3,190,30
6.6,wildebeest,11,370,175
8.0,gemsbok,3,180,325
8.4,giraffe,3,150,75
8.5,gemsbok,6,320,115
8.5,gemsbok,14,310,115
8.4,wildebeest,14,230,55
10.4,giraffe,4,150,50
11.0,unknown,23,310,270
11.5,giraffe,1,240,90
12.2,wildebeest,26,130,120
12.6,springbok,7,710,310
14.8,springbok,32,300,260
15.7,gemsbok,6,410,225
15.7,zebra,16,190,195
17.1,springbok,13,70,80
17.5,wildebeest,4,150,115
17.9,gemsbok,2,280,65
18.7,wildebeest,8,220,230
18.8,wildebeest,19,200,120
20.9,springbok,21,320,310
20.9,springbok,46,260,315
20.4,zebra,28,230,125
20.9,kudu,2,300,120
21.6,zebra,4,360,320
22.1,wildebeest,5,200,320
23.2,giraffe,2,280,340
23.8,giraffe,3,400,120
23.7,wildebeest,21,120,60
24.1,springbok,8,10,105
24.4,zebra,3,310,180
