// Which diversion the command prints for a train that could wait, or that runs out and back.
import server/scenarios { CommandResult, write_file }
import ./example { example_requests, run_rows, with_example }

test "a train waits on its plan if that's as soon, and so leaves room for another" with scenarios {
  trains = """
    Nex 1,electric,9.1.2027,00:30,Praha,PHA-VO VO-HK HK-PCE PCE-CT,150
    Os 2,electric,9.1.2027,00:35,Pardubice,KO-PCE/1 PHA-KO,5
    """

  requests = """
    V-1,TO,PCE-CT,9.1.2027,,01:00,04:00
    V-2,TO,KO-PCE/1,8.1.2027,,22:00,04:00
    """

  stdout = """
    Advisory for 2 trains and 2 requests: 0 stranded, 0 crowded out, 2 diverted, 0 as planned.

    DIVERTED Nex 1 (electric), 9.1.2027 00:30 from Praha to Česká Třebová
      Planned route closed by: V-1 (TO)
      Arrives 9.1.2027 04:40, 97 min late
        00:30  01:20  PHA-VO  Praha to Velký Osek
        01:20  02:05  VO-HK   Velký Osek to Hradec Králové
        02:05  02:23  HK-PCE  Hradec Králové to Pardubice
        02:23  04:00  (wait)  Pardubice
        04:00  04:40  PCE-CT  Pardubice to Česká Třebová

    DIVERTED Os 2 (electric), 9.1.2027 00:35 from Pardubice to Praha
      Planned route closed by: V-2 (TO)
      Arrives 9.1.2027 01:40, on time
        00:35  01:00  KO-PCE/2  Pardubice to Kolín
        01:00  01:40  PHA-KO    Kolín to Praha

    """

  with_example(() => {
    expect run_rows("--headway 5", trains, requests) == CommandResult { stdout }
  })
}

test "the plan wins a tie, and loses to a route that's a minute sooner" with scenarios {
  sections = """
    section,from,to,minutes,wired
    A-X,A,X,10,yes
    X-B,X,B,9,yes
    A-Y,A,Y,10,yes
    Y-B,Y,B,10,yes
    B-C,B,C,10,yes
    """

  trains = """
    T 1,diesel,7.1.2027,22:00,A,A-Y Y-B +2 B-C,60
    T 2,diesel,7.1.2027,22:20,C,B-C Y-B A-Y,60
    """

  stdout = """
    Advisory for 2 trains and 1 request: 0 stranded, 2 diverted, 0 as planned.

    DIVERTED T 1 (diesel), 7.1.2027 22:00 from A to C
      Planned route closed by: V-1 (TO)
      Arrives 7.1.2027 22:40, 8 min late
        22:00  22:10  A-Y     A to Y
        22:10  22:20  Y-B     Y to B
        22:20  22:30  (wait)  B
        22:30  22:40  B-C     B to C

    DIVERTED T 2 (diesel), 7.1.2027 22:20 from C to A
      Planned route closed by: V-1 (TO)
      Arrives 7.1.2027 22:59, 9 min late
        22:20  22:30  (wait)  C
        22:30  22:40  B-C     C to B
        22:40  22:49  X-B     B to X
        22:49  22:59  A-X     X to A

    """

  with_example(() => {
    write_file("track", sections)
    expect run_rows("", trains, "V-1,TO,B-C,7.1.2027,,22:00,22:30") == CommandResult { stdout }
  })
}

test "an out-and-back train runs through its last station, and makes its stops" with scenarios {
  trains = """
    Mn 3,electric,7.1.2027,22:00,Kolín,KO-PCE/1 +2 HK-PCE +4 HK-PCE,120
    Mn 4,diesel,7.1.2027,22:10,Kolín,KO-PCE/1 PCE-CT +10 PCE-CT,60
    """

  stdout = """
    Advisory for 2 trains and 4 requests: 0 stranded, 2 diverted, 0 as planned.

    DIVERTED Mn 3 (electric), 7.1.2027 22:00 from Kolín to Pardubice
      Planned route closed by: V-101 (TO Kolín)
      Arrives 7.1.2027 23:07, on time
        22:00  22:25  KO-PCE/2  Kolín to Pardubice
        22:25  22:27  (wait)    Pardubice
        22:27  22:45  HK-PCE    Pardubice to Hradec Králové
        22:45  22:49  (wait)    Hradec Králové
        22:49  23:07  HK-PCE    Hradec Králové to Pardubice

    DIVERTED Mn 4 (diesel), 7.1.2027 22:10 from Kolín to Pardubice
      Planned route closed by: V-101 (TO Kolín)
      Arrives 8.1.2027 00:05, on time
        22:10  22:35  KO-PCE/2  Kolín to Pardubice
        22:35  23:15  PCE-CT    Pardubice to Česká Třebová
        23:15  23:25  (wait)    Česká Třebová
        23:25  00:05  PCE-CT    Česká Třebová to Pardubice

    """

  with_example(() => {
    expect run_rows("", trains, example_requests("V-101 V-207 V-315 V-420"))
      == CommandResult { stdout }
  })
}

test "it ends at its last station the first time, if it couldn't be back in time" with scenarios {
  trains = "Mn 3,electric,7.1.2027,22:00,Kolín,KO-PCE/1 +2 HK-PCE +4 HK-PCE,30"
  requests = """
    V-1,TO,KO-PCE/1,7.1.2027,,22:00,04:00
    V-2,TO,HK-PCE,7.1.2027,,23:00,04:00
    """

  stdout = """
    Advisory for 1 train and 2 requests: 0 stranded, 1 diverted, 0 as planned.

    DIVERTED Mn 3 (electric), 7.1.2027 22:00 from Kolín to Pardubice
      Planned route closed by: V-1 (TO), V-2 (TO)
      Arrives 7.1.2027 22:25, 42 min early
      Stops dropped or cut short: Hradec Králové
        22:00  22:25  KO-PCE/2  Kolín to Pardubice

    """

  with_example(() => {
    expect run_rows("", trains, requests) == CommandResult { stdout }
  })
}

test "an out-and-back plan is cut short unless it stops at its far end" with scenarios {
  trains = """
    Mn 1,electric,7.1.2027,22:00,Kolín,KO-PCE/1 HK-PCE HK-PCE,120
    Mn 2,electric,7.1.2027,22:10,Kolín,KO-PCE/1 HK-PCE +1 HK-PCE,120
    """

  requests = example_requests("V-101 V-207 V-315 V-420")
  stdout = """
    Advisory for 2 trains and 4 requests: 0 stranded, 2 diverted, 0 as planned.

    DIVERTED Mn 1 (electric), 7.1.2027 22:00 from Kolín to Pardubice
      Planned route closed by: V-101 (TO Kolín)
      Arrives 7.1.2027 22:25, 36 min early
        22:00  22:25  KO-PCE/2  Kolín to Pardubice

    DIVERTED Mn 2 (electric), 7.1.2027 22:10 from Kolín to Pardubice
      Planned route closed by: V-101 (TO Kolín)
      Arrives 7.1.2027 23:12, on time
        22:10  22:35  KO-PCE/2  Kolín to Pardubice
        22:35  22:53  HK-PCE    Pardubice to Hradec Králové
        22:53  22:54  (wait)    Hradec Králové
        22:54  23:12  HK-PCE    Hradec Králové to Pardubice

    """

  with_example(() => {
    expect run_rows("", trains, requests) == CommandResult { stdout }
  })
}

test "a train waits out a closure that ends in the repeated hour" with scenarios {
  trains = "Os 1,electric,31.10.2027,02:40 CEST,Pardubice,PCE-CT,50"
  requests = "V-1,TO Choceň,PCE-CT,30.10.2027,,22:00,02:30"
  stdout = """
    Advisory for 1 train and 1 request: 0 stranded, 1 diverted, 0 as planned.

    DIVERTED Os 1 (electric), 31.10.2027 02:40 CEST from Pardubice to Česká Třebová
      Planned route closed by: V-1 (TO Choceň)
      Arrives 31.10.2027 03:10, 50 min late
        02:40 CEST  02:30 CET  (wait)  Pardubice
        02:30 CET   03:10      PCE-CT  Pardubice to Česká Třebová

    """

  with_example(() => {
    expect run_rows("", trains, requests) == CommandResult { stdout }
  })
}
