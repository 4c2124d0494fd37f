train,traction,date,departs,from,route,max_delay
R 897,electric,7.1.2027,20:30,Praha,PHA-KO +2 KO-PCE/1 +2 PCE-CT,15
EN 443,electric,7.1.2027,22:00,Praha,PHA-KO +2 KO-PCE/1 +3 PCE-CT,30
Nex 60104,electric,8.1.2027,00:10,Praha,PHA-KO KO-PCE/1 PCE-CT,150
Pn 62011,diesel,8.1.2027,00:40,Kolín,KO-PCE/1,150
