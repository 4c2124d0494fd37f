// How --headway keeps diversions clear of other trains.
import server/scenarios { CommandResult }
import ./example { example_requests, run_check, run_rows, with_example }

test "a diversion waits for an oncoming train that runs to plan" with scenarios {
  trains = """
    EN 443,electric,7.1.2027,22:00,Praha,PHA-KO +2 KO-PCE/1 +3 PCE-CT,30
    R 898,electric,7.1.2027,22:45,Pardubice,KO-PCE/2,15
    """

  stdout = """
    Advisory for 2 trains and 1 request: 0 stranded, 0 crowded out, 1 diverted, 1 as planned.

    DIVERTED EN 443 (electric), 7.1.2027 22:00 from Praha to Česká Třebová
      Planned route closed by: V-101 (TO Kolín)
      Arrives 8.1.2027 00:18, 28 min late
        22:00  22:40  PHA-KO    Praha to Kolín
        22:40  23:10  (wait)    Kolín
        23:10  23:35  KO-PCE/2  Kolín to Pardubice
        23:35  23:38  (wait)    Pardubice
        23:38  00:18  PCE-CT    Pardubice to Česká Třebová

    """

  with_example(() => {
    expect run_rows("--headway 3", trains, example_requests("V-101")) == CommandResult { stdout }
  })
}

test "without --headway, it's sent down the same track as if that were empty" with scenarios {
  trains = """
    EN 443,electric,7.1.2027,22:00,Praha,PHA-KO +2 KO-PCE/1 +3 PCE-CT,30
    R 898,electric,7.1.2027,22:45,Pardubice,KO-PCE/2,15
    """

  stdout = """
    Advisory for 2 trains and 1 request: 0 stranded, 1 diverted, 1 as planned.

    DIVERTED EN 443 (electric), 7.1.2027 22:00 from Praha to Česká Třebová
      Planned route closed by: V-101 (TO Kolín)
      Arrives 7.1.2027 23:50, on time
        22:00  22:40  PHA-KO    Praha to Kolín
        22:40  22:42  (wait)    Kolín
        22:42  23:07  KO-PCE/2  Kolín to Pardubice
        23:07  23:10  (wait)    Pardubice
        23:10  23:50  PCE-CT    Pardubice to Česká Třebová

    """

  with_example(() => {
    expect run_rows("", trains, example_requests("V-101")) == CommandResult { stdout }
  })
}

test "diversions follow a kept plan and one another, by departure and then by row" with scenarios {
  trains = """
    Pn 2,electric,7.1.2027,22:10,Kolín,KO-PCE/1,30
    Pn 1,electric,7.1.2027,22:10,Kolín,KO-PCE/1,30
    Os 3,electric,7.1.2027,22:09,Kolín,KO-PCE/1,30
    R 4,electric,7.1.2027,22:14,Kolín,KO-PCE/2,30
    """

  stdout = """
    Advisory for 4 trains and 1 request: 0 stranded, 0 crowded out, 3 diverted, 1 as planned.

    DIVERTED Os 3 (electric), 7.1.2027 22:09 from Kolín to Pardubice
      Planned route closed by: V-101 (TO Kolín)
      Arrives 7.1.2027 22:34, on time
        22:09  22:34  KO-PCE/2  Kolín to Pardubice

    DIVERTED Pn 2 (electric), 7.1.2027 22:10 from Kolín to Pardubice
      Planned route closed by: V-101 (TO Kolín)
      Arrives 7.1.2027 22:44, 9 min late
        22:10  22:19  (wait)    Kolín
        22:19  22:44  KO-PCE/2  Kolín to Pardubice

    DIVERTED Pn 1 (electric), 7.1.2027 22:10 from Kolín to Pardubice
      Planned route closed by: V-101 (TO Kolín)
      Arrives 7.1.2027 22:49, 14 min late
        22:10  22:24  (wait)    Kolín
        22:24  22:49  KO-PCE/2  Kolín to Pardubice

    """

  with_example(() => {
    expect run_rows("--headway 5", trains, example_requests("V-101")) == CommandResult { stdout }
  })
}

test "a diversion crowds out a later train, which then holds no track" with scenarios {
  trains = """
    Os 1,electric,7.1.2027,22:00,Kolín,KO-PCE/1,30
    Os 2,electric,7.1.2027,22:05,Pardubice,KO-PCE/1,19
    Os 4,electric,7.1.2027,22:10,Pardubice,KO-PCE/1,15
    """

  stdout = """
    Advisory for 3 trains and 1 request: 0 stranded, 1 crowded out, 2 diverted, 0 as planned.

    CROWDED OUT Os 2 (electric), 7.1.2027 22:05 from Pardubice to Kolín
      Planned route closed by: V-101 (TO Kolín)
      No free route arrives by 7.1.2027 22:49, 19 min late
      Track taken by: Os 1 (7.1.2027 22:00)

    DIVERTED Os 1 (electric), 7.1.2027 22:00 from Kolín to Pardubice
      Planned route closed by: V-101 (TO Kolín)
      Arrives 7.1.2027 22:25, on time
        22:00  22:25  KO-PCE/2  Kolín to Pardubice

    DIVERTED Os 4 (electric), 7.1.2027 22:10 from Pardubice to Kolín
      Planned route closed by: V-101 (TO Kolín)
      Arrives 7.1.2027 22:50, 15 min late
        22:10  22:25  (wait)    Pardubice
        22:25  22:50  KO-PCE/2  Pardubice to Kolín

    """

  with_example(() => {
    expect run_rows("--headway 3", trains, example_requests("V-101"))
      == CommandResult { exit_code: 1, stdout }
  })
}

test "crowded-out trains come between the stranded and the diverted" with scenarios {
  trains = """
    Pn 62011,diesel,8.1.2027,00:40,Kolín,KO-PCE/1,150
    Os 5001,electric,7.1.2027,22:00,Kolín,KO-PCE/1,30
    R 894,electric,7.1.2027,23:00,Pardubice,KO-PCE/2,15
    R 892,electric,7.1.2027,22:30,Pardubice,KO-PCE/2,15
    R 890,electric,7.1.2027,21:50,Pardubice,KO-PCE/2,15
    Nex 60104,electric,8.1.2027,00:10,Praha,PHA-KO KO-PCE/1 PCE-CT,150
    """

  stdout = """
    Advisory for 6 trains and 3 requests: 1 stranded, 1 crowded out, 1 diverted, 3 as planned.

    STRANDED Nex 60104 (electric), 8.1.2027 00:10 from Praha to Česká Třebová
      No route arrives by 8.1.2027 04:25, 150 min late
      Blocked together by: V-101 (TO Kolín), V-207 (OTV Pardubice), V-315 (TO Chlumec)
      Freed by withdrawing any one of: V-101 (TO Kolín), V-207 (OTV Pardubice), V-315 (TO Chlumec)

    CROWDED OUT Os 5001 (electric), 7.1.2027 22:00 from Kolín to Pardubice
      Planned route closed by: V-101 (TO Kolín)
      No free route arrives by 7.1.2027 22:55, 30 min late
      Track taken by: R 890 (7.1.2027 21:50), R 892 (7.1.2027 22:30)

    DIVERTED Pn 62011 (diesel), 8.1.2027 00:40 from Kolín to Pardubice
      Planned route closed by: V-101 (TO Kolín)
      Arrives 8.1.2027 03:20, 135 min late
        00:40  01:40  KO-HB   Kolín to Havlíčkův Brod
        01:40  03:20  HB-PCE  Havlíčkův Brod to Pardubice

    """

  with_example(() => {
    expect run_rows("--headway 3", trains, example_requests("V-101 V-207 V-315"))
      == CommandResult { exit_code: 1, stdout }
  })
}

test "a train goes round if waiting for another would run it into a closure" with scenarios {
  trains = """
    Nex 60102,electric,7.1.2027,22:50,Kolín,KO-PCE/1,60
    R 898,electric,7.1.2027,22:45,Pardubice,KO-PCE/2,15
    """

  stdout = """
    Advisory for 2 trains and 2 requests: 0 stranded, 0 crowded out, 1 diverted, 1 as planned.

    DIVERTED Nex 60102 (electric), 7.1.2027 22:50 from Kolín to Pardubice
      Planned route closed by: V-101 (TO Kolín)
      Arrives 8.1.2027 00:01, 46 min late
        22:50  22:58  VO-KO   Kolín to Velký Osek
        22:58  23:43  VO-HK   Velký Osek to Hradec Králové
        23:43  00:01  HK-PCE  Hradec Králové to Pardubice

    """

  with_example(() => {
    expect run_rows("--headway 3", trains, example_requests("V-101 V-207"))
      == CommandResult { stdout }
  })
}

test "a clash between two plans that are kept isn't reported" with scenarios {
  trains = """
    Os 1,electric,7.1.2027,22:00,Kolín,KO-PCE/2,30
    Os 2,electric,7.1.2027,22:05,Pardubice,KO-PCE/2,30
    """

  stdout = """
    Advisory for 2 trains and 1 request: 0 stranded, 0 crowded out, 0 diverted, 2 as planned.

    """

  with_example(() => {
    expect run_rows("--headway 60", trains, example_requests("V-101")) == CommandResult { stdout }
  })
}

test "a headway has to be a whole number of minutes from 1 to 60" with scenarios {
  value = each("0", "61", "-3", "2.5", "3m", "x", "''", "99999999999999999999")
  with_example(() => {
    outcome = run_check("--headway {value}")
    expect outcome.exit_code == 2 and outcome.stdout == "" and outcome.stderr.contains("headway")
  })
}
