section,from,to,minutes,wired
PHA-KO,Praha,Kolín,40,yes
PHA-VO,Praha,Velký Osek,50,yes
VO-KO,Velký Osek,Kolín,8,yes
KO-PCE/1,Kolín,Pardubice,25,yes
KO-PCE/2,Kolín,Pardubice,25,yes
VO-HK,Velký Osek,Hradec Králové,45,yes
HK-PCE,Hradec Králové,Pardubice,18,yes
PCE-CT,Pardubice,Česká Třebová,40,yes
KO-HB,Kolín,Havlíčkův Brod,60,yes
HB-PCE,Havlíčkův Brod,Pardubice,100,no
