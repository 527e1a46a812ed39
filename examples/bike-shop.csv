category,product,region,month,units,last_year
Bikes,Road bike,North,2027-01,90,57
Bikes,Road bike,North,2027-02,100,66
Bikes,Road bike,North,2027-03,120,112
Bikes,Road bike,North,2027-04,145,129
Bikes,Road bike,North,2027-05,160,169
Bikes,Road bike,North,2027-06,170,174
Bikes,Road bike,North,2027-07,160,150
Bikes,Road bike,North,2027-08,155,156
Bikes,Road bike,North,2027-09,130,107
Bikes,Road bike,North,2027-10,115,94
Bikes,Road bike,North,2027-11,100,65
Bikes,Road bike,North,2027-12,115,87
Bikes,Road bike,South,2027-01,125,82
Bikes,Road bike,South,2027-02,140,109
Bikes,Road bike,South,2027-03,170,138
Bikes,Road bike,South,2027-04,205,188
Bikes,Road bike,South,2027-05,225,242
Bikes,Road bike,South,2027-06,235,279
Bikes,Road bike,South,2027-07,225,240
Bikes,Road bike,South,2027-08,215,213
Bikes,Road bike,South,2027-09,180,187
Bikes,Road bike,South,2027-10,160,120
Bikes,Road bike,South,2027-11,140,109
Bikes,Road bike,South,2027-12,160,128
Bikes,Road bike,West,2027-01,65,38
Bikes,Road bike,West,2027-02,70,46
Bikes,Road bike,West,2027-03,85,72
Bikes,Road bike,West,2027-04,100,108
Bikes,Road bike,West,2027-05,110,109
Bikes,Road bike,West,2027-06,120,128
Bikes,Road bike,West,2027-07,110,122
Bikes,Road bike,West,2027-08,105,106
Bikes,Road bike,West,2027-09,90,85
Bikes,Road bike,West,2027-10,80,60
Bikes,Road bike,West,2027-11,70,45
Bikes,Road bike,West,2027-12,80,62
Bikes,Mountain bike,North,2027-01,70,47
Bikes,Mountain bike,North,2027-02,75,53
Bikes,Mountain bike,North,2027-03,90,77
Bikes,Mountain bike,North,2027-04,110,110
Bikes,Mountain bike,North,2027-05,120,125
Bikes,Mountain bike,North,2027-06,125,129
Bikes,Mountain bike,North,2027-07,120,135
Bikes,Mountain bike,North,2027-08,115,123
Bikes,Mountain bike,North,2027-09,95,84
Bikes,Mountain bike,North,2027-10,85,73
Bikes,Mountain bike,North,2027-11,75,54
Bikes,Mountain bike,North,2027-12,85,78
Bikes,Mountain bike,South,2027-01,95,66
Bikes,Mountain bike,South,2027-02,105,72
Bikes,Mountain bike,South,2027-03,130,126
Bikes,Mountain bike,South,2027-04,150,137
Bikes,Mountain bike,South,2027-05,170,173
Bikes,Mountain bike,South,2027-06,175,201
Bikes,Mountain bike,South,2027-07,170,162
Bikes,Mountain bike,South,2027-08,160,163
Bikes,Mountain bike,South,2027-09,135,112
Bikes,Mountain bike,South,2027-10,120,105
Bikes,Mountain bike,South,2027-11,105,80
Bikes,Mountain bike,South,2027-12,120,103
Bikes,Mountain bike,West,2027-01,50,34
Bikes,Mountain bike,West,2027-02,50,36
Bikes,Mountain bike,West,2027-03,65,59
Bikes,Mountain bike,West,2027-04,75,77
Bikes,Mountain bike,West,2027-05,85,90
Bikes,Mountain bike,West,2027-06,90,94
Bikes,Mountain bike,West,2027-07,85,95
Bikes,Mountain bike,West,2027-08,80,91
Bikes,Mountain bike,West,2027-09,70,63
Bikes,Mountain bike,West,2027-10,60,52
Bikes,Mountain bike,West,2027-11,50,34
Bikes,Mountain bike,West,2027-12,60,53
Bikes,Cargo bike,North,2027-01,20,0
Bikes,Cargo bike,North,2027-02,20,0
Bikes,Cargo bike,North,2027-03,25,0
Bikes,Cargo bike,North,2027-04,30,0
Bikes,Cargo bike,North,2027-05,35,0
Bikes,Cargo bike,North,2027-06,35,0
Bikes,Cargo bike,North,2027-07,35,0
Bikes,Cargo bike,North,2027-08,30,0
Bikes,Cargo bike,North,2027-09,25,0
Bikes,Cargo bike,North,2027-10,25,0
Bikes,Cargo bike,North,2027-11,20,0
Bikes,Cargo bike,North,2027-12,25,0
Bikes,Cargo bike,South,2027-01,25,0
Bikes,Cargo bike,South,2027-02,30,0
Bikes,Cargo bike,South,2027-03,35,0
Bikes,Cargo bike,South,2027-04,40,0
Bikes,Cargo bike,South,2027-05,45,0
Bikes,Cargo bike,South,2027-06,50,0
Bikes,Cargo bike,South,2027-07,45,0
Bikes,Cargo bike,South,2027-08,45,0
Bikes,Cargo bike,South,2027-09,40,0
Bikes,Cargo bike,South,2027-10,35,0
Bikes,Cargo bike,South,2027-11,30,0
Bikes,Cargo bike,South,2027-12,35,0
Gear,Helmet,North,2027-01,195,135
Gear,Helmet,North,2027-02,215,174
Gear,Helmet,North,2027-03,265,252
Gear,Helmet,North,2027-04,315,296
Gear,Helmet,North,2027-05,350,354
Gear,Helmet,North,2027-06,365,406
Gear,Helmet,North,2027-07,350,322
Gear,Helmet,North,2027-08,330,335
Gear,Helmet,North,2027-09,280,239
Gear,Helmet,North,2027-10,245,189
Gear,Helmet,North,2027-11,215,139
Gear,Helmet,North,2027-12,245,221
Gear,Helmet,South,2027-01,275,166
Gear,Helmet,South,2027-02,300,205
Gear,Helmet,South,2027-03,370,319
Gear,Helmet,South,2027-04,440,476
Gear,Helmet,South,2027-05,485,458
Gear,Helmet,South,2027-06,510,539
Gear,Helmet,South,2027-07,485,516
Gear,Helmet,South,2027-08,465,517
Gear,Helmet,South,2027-09,395,392
Gear,Helmet,South,2027-10,345,317
Gear,Helmet,South,2027-11,300,207
Gear,Helmet,South,2027-12,345,285
Gear,Helmet,West,2027-01,140,88
Gear,Helmet,West,2027-02,150,119
Gear,Helmet,West,2027-03,185,182
Gear,Helmet,West,2027-04,220,200
Gear,Helmet,West,2027-05,245,235
Gear,Helmet,West,2027-06,255,255
Gear,Helmet,West,2027-07,245,238
Gear,Helmet,West,2027-08,230,236
Gear,Helmet,West,2027-09,195,186
Gear,Helmet,West,2027-10,175,137
Gear,Helmet,West,2027-11,150,96
Gear,Helmet,West,2027-12,175,143
Gear,Lights,North,2027-01,230,227
Gear,Lights,North,2027-02,205,201
Gear,Lights,North,2027-03,185,180
Gear,Lights,North,2027-04,160,132
Gear,Lights,North,2027-05,135,90
Gear,Lights,North,2027-06,125,74
Gear,Lights,North,2027-07,125,75
Gear,Lights,North,2027-08,150,96
Gear,Lights,North,2027-09,205,217
Gear,Lights,North,2027-10,265,307
Gear,Lights,North,2027-11,290,353
Gear,Lights,North,2027-12,265,309
Gear,Lights,South,2027-01,320,319
Gear,Lights,South,2027-02,290,270
Gear,Lights,South,2027-03,255,205
Gear,Lights,South,2027-04,225,182
Gear,Lights,South,2027-05,190,113
Gear,Lights,South,2027-06,175,90
Gear,Lights,South,2027-07,175,94
Gear,Lights,South,2027-08,205,139
Gear,Lights,South,2027-09,290,267
Gear,Lights,South,2027-10,370,360
Gear,Lights,South,2027-11,405,399
Gear,Lights,South,2027-12,370,369
Gear,Lights,West,2027-01,160,148
Gear,Lights,West,2027-02,145,134
Gear,Lights,West,2027-03,130,100
Gear,Lights,West,2027-04,110,96
Gear,Lights,West,2027-05,95,65
Gear,Lights,West,2027-06,85,46
Gear,Lights,West,2027-07,85,47
Gear,Lights,West,2027-08,105,73
Gear,Lights,West,2027-09,145,134
Gear,Lights,West,2027-10,185,183
Gear,Lights,West,2027-11,200,246
Gear,Lights,West,2027-12,185,225
