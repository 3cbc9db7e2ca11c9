site,pen,week,feed,kg,biomass
Nordvik,P1,2027-W08,Grower,900,120.5
Nordvik,P1,2027-W09,Grower,1000,120.5
Nordvik,P1,2027-W10,Grower,1100,120.5
Nordvik,P2,2027-W08,Grower,1350,180
Nordvik,P2,2027-W09,Grower,1500,180
Nordvik,P2,2027-W10,Grower,1650,180
Nordvik,P3,2027-W08,Grower,1800,300
Nordvik,P3,2027-W09,Grower,2000,300
Nordvik,P3,2027-W10,Grower,2200,300
Nordvik,P4,2027-W08,Grower,2700,300
Nordvik,P4,2027-W09,Grower,3000,300
Nordvik,P4,2027-W10,Grower,3300,300
Sandvik,P1,2027-W08,Grower,720,95
Sandvik,P1,2027-W09,Grower,800,95
Sandvik,P1,2027-W10,Grower,880,95
