request,crew,section,first_date,last_date,from,until
V-101,TO Kolín,KO-PCE/1,4.1.2027,8.1.2027,22:00,04:30
V-207,OTV Pardubice,KO-PCE/2,7.1.2027,,23:30,04:00
V-315,TO Chlumec,VO-HK,7.1.2027,10.1.2027,23:00,05:00
V-420,TO Choceň,PCE-CT,9.1.2027,,01:00,04:00
