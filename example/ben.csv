odometer_km,species,size,distance_m,bearing
0.7,zebra,6,110,170
0.6,kudu,4,180,50
1.8,kudu,14,420,330
1.4,wildebeest,3,460,25
1.4,wildebeest,7,460,35
1.5,gemsbok,3,340,180
2.1,kudu,2,340,240
2.0,giraffe,2,90,130
2.8,gemsbok,1,190,240
3.1,gemsbok,3,290,245
3.3,giraffe,3,100,160
4.5,springbok,43,120,230
4.6,kudu,1,20,65
4.7,wildebeest,36,140,60
5.0,giraffe,3,230,80
5.3,wildebeest,11,370,225
6.0,gemsbok,3,180,35
6.8,giraffe,3,150,135
6.9,gemsbok,6,340,175
6.9,gemsbok,14,300,170
7.3,wildebeest,14,230,115
7.9,giraffe,4,150,100
8.5,unknown,23,310,300
8.5,giraffe,1,260,90
10.1,wildebeest,26,130,110
10.4,springbok,7,710,280
11.3,springbok,32,290,150
11.6,gemsbok,6,410,120
11.9,zebra,16,200,75
12.1,springbok,13,70,300
12.1,wildebeest,4,150,330
12.5,gemsbok,2,280,300
12.7,wildebeest,8,220,125
14.1,wildebeest,19,200,70
14.6,springbok,21,360,300
14.6,springbok,46,290,300
15.3,zebra,28,220,140
15.6,kudu,2,260,165
17.1,zebra,4,360,80
17.4,wildebeest,5,200,70
17.7,giraffe,2,280,115
18.7,giraffe,3,400,230
18.9,wildebeest,21,130,165
19.5,springbok,8,10,220
20.7,zebra,3,300,280
20.5,zebra,4,100,75
20.5,zebra,9,140,70
20.6,gemsbok,6,50,35
20.9,wildebeest,10,240,95
21.5,wildebeest,23,110,40
21.6,springbok,17,220,315
22.1,wildebeest,10,170,150
22.7,gemsbok,4,190,115
23.3,springbok,21,480,295
24.0,wildebeest,11,140,325
24.0,wildebeest,21,120,345
