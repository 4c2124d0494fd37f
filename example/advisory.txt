Advisory for 4 trains and 4 requests: 1 stranded, 2 diverted, 1 as planned.

STRANDED Nex 60104 (electric), 8.1.2027 00:10 from Praha to Česká Třebová
  No route arrives by 8.1.2027 04:25, 150 min late
  Blocked together by: V-101 (TO Kolín), V-207 (OTV Pardubice), V-315 (TO Chlumec)
  Freed by withdrawing any one of: V-101 (TO Kolín), V-207 (OTV Pardubice), V-315 (TO Chlumec)

DIVERTED EN 443 (electric), 7.1.2027 22:00 from Praha to Česká Třebová
  Planned route closed by: V-101 (TO Kolín)
  Arrives 7.1.2027 23:50, on time
    22:00  22:40  PHA-KO    Praha to Kolín
    22:40  22:42  (wait)    Kolín
    22:42  23:07  KO-PCE/2  Kolín to Pardubice
    23:07  23:10  (wait)    Pardubice
    23:10  23:50  PCE-CT    Pardubice to Česká Třebová

DIVERTED Pn 62011 (diesel), 8.1.2027 00:40 from Kolín to Pardubice
  Planned route closed by: V-101 (TO Kolín)
  Arrives 8.1.2027 03:20, 135 min late
    00:40  01:40  KO-HB   Kolín to Havlíčkův Brod
    01:40  03:20  HB-PCE  Havlíčkův Brod to Pardubice
