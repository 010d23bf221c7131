odometer_km,species,size,distance_m,bearing
0.7,zebra,6,110,160
0.8,kudu,4,60,350
0.7,kudu,6,210,20
1.4,kudu,15,240,35
1.5,wildebeest,10,450,20
2.4,kudu,2,420,275
3.0,gemsbok,2,10,65
3.0,gemsbok,4,360,230
3.4,giraffe,3,0,255
4.4,kudu,1,160,145
4.7,wildebeest,38,140,55
5.3,wildebeest,10,370,225
5.8,kudu,3,80,40
5.8,zebra,15,190,50
5.9,gemsbok,3,200,50
6.6,unknown,22,500,355
6.6,giraffe,3,80,180
6.9,giraffe,3,100,170
6.9,unknown,17,330,170
7.5,wildebeest,14,110,165
7.9,giraffe,5,130,100
8.2,kudu,4,100,25
8.5,zebra,25,490,290
8.5,kudu,4,390,115
8.6,giraffe,1,260,105
9.4,wildebeest,6,250,335
10.4,wildebeest,25,400,155
11.9,gemsbok,5,520,150
12.0,zebra,15,170,100
11.9,springbok,12,250,355
12.1,wildebeest,5,140,335
12.7,wildebeest,8,220,120
14.2,wildebeest,21,120,55
14.3,kudu,7,360,355
14.3,springbok,73,130,350
15.7,springbok,23,130,215
16.3,gemsbok,3,260,55
17.4,wildebeest,4,220,80
17.8,giraffe,2,240,95
19.3,wildebeest,21,250,290
19.4,springbok,7,100,135
20.4,zebra,3,100,200
20.5,wildebeest,8,410,20
20.6,zebra,12,80,25
21.1,wildebeest,11,20,155
21.6,wildebeest,22,30,320
21.6,springbok,16,250,320
22.0,wildebeest,11,210,115
22.7,gemsbok,4,180,115
23.4,unknown,4,490,260
23.3,springbok,22,460,295
23.7,kudu,10,370,95
24.1,wildebeest,36,300,180
24.1,wildebeest,28,110,285
