// The example, and the command's exit codes. Its other tests are in command/, by subject.
import server/scenarios { CommandResult, run_command, start_command, write_file }
import ./samples { closures_header, trains_header }
import ./command/example {
  advisory, closures_file, example_requests, run_check, run_rows, trains_file, with_example,
}

test "the example strands one train and diverts two" with scenarios {
  with_example(() => {
    expect run_check() == CommandResult { exit_code: 1, stdout: advisory }
  })
}

test "without any one request of the example's blocking set, nothing is stranded" with scenarios {
  withdrawn = each("V-101", "V-207", "V-315")
  with_example(() => {
    write_file(
      "closures",
      closures_file.lines().filter(line => not line.starts_with(withdrawn)).join("\n"),
    )
    outcome = run_check()
    expect outcome.exit_code == 0 and outcome.stdout.contains(" 0 stranded")
  })
}

test "a train is still stranded if the file's last train is over before its closures start"
    with scenarios {
  rows = trains_file.lines()
  with_example(() => {
    write_file("trains", "{trains_header}{rows[3]}\n{rows[1]}\n")
    outcome = run_check()
    expect outcome.exit_code == 1 and outcome.stdout.contains("\nSTRANDED Nex 60104 ")
  })
}

test "there may be no requests, or no trains" with scenarios {
  with_example(() => {
    write_file("closures", closures_header)
    expect run_check() == CommandResult {
      stdout: "Advisory for 4 trains and 0 requests: 0 stranded, 0 diverted, 4 as planned.\n",
    }

    write_file("trains", trains_header)
    expect run_check() == CommandResult {
      stdout: "Advisory for 0 trains and 0 requests: 0 stranded, 0 diverted, 0 as planned.\n",
    }
  })
}

test "bad input gives no advice, and says where the mistake is" with scenarios {
  with_example(() => {
    expect run_command("track trains x")
      == CommandResult { exit_code: 2, stderr: "closure-check: x: no such file or folder\n" }
    expect run_command("track closures trains") == CommandResult {
      exit_code: 2,
      stderr: "closure-check: closures: the header has no column \"train\"\n",
    }

    write_file("closures", closures_file.replace("10.1.2027", "29.2.2027"))
    expect run_check() == CommandResult {
      exit_code: 2,
      stderr: "closure-check: closures: line 4: there's no such day as 29.2.2027\n",
    }
  })
}

test "output that's lost has its own exit code" with scenarios {
  with_example(() => {
    process = start_command("track trains closures")
    process.close_output()
    expect process.wait_for_exit(1m) == 3
  })
}

test "a diversion waits for an oncoming train that runs to plan" with scenarios {
  trains = """
    EN 443,electric,7.1.2027,22:00,Praha,PHA-KO +2 KO-PCE/1 +3 PCE-CT,30
    R 898,electric,7.1.2027,22:45,Pardubice,KO-PCE/2,15
    """

  stdout = """
    Advisory for 2 trains and 1 request: 0 stranded, 0 crowded out, 1 diverted, 1 as planned.

    DIVERTED EN 443 (electric), 7.1.2027 22:00 from Praha to Česká Třebová
      Planned route closed by: V-101 (TO Kolín)
      Arrives 8.1.2027 00:18, 28 min late
        22:00  22:40  PHA-KO    Praha to Kolín
        22:40  23:10  (wait)    Kolín
        23:10  23:35  KO-PCE/2  Kolín to Pardubice
        23:35  23:38  (wait)    Pardubice
        23:38  00:18  PCE-CT    Pardubice to Česká Třebová

    """

  with_example(() => {
    expect run_rows("--headway 3", trains, example_requests("V-101")) == CommandResult { stdout }
  })
}

test "without --headway, it's sent down the same track as if that were empty" with scenarios {
  trains = """
    EN 443,electric,7.1.2027,22:00,Praha,PHA-KO +2 KO-PCE/1 +3 PCE-CT,30
    R 898,electric,7.1.2027,22:45,Pardubice,KO-PCE/2,15
    """

  stdout = """
    Advisory for 2 trains and 1 request: 0 stranded, 1 diverted, 1 as planned.

    DIVERTED EN 443 (electric), 7.1.2027 22:00 from Praha to Česká Třebová
      Planned route closed by: V-101 (TO Kolín)
      Arrives 7.1.2027 23:50, on time
        22:00  22:40  PHA-KO    Praha to Kolín
        22:40  22:42  (wait)    Kolín
        22:42  23:07  KO-PCE/2  Kolín to Pardubice
        23:07  23:10  (wait)    Pardubice
        23:10  23:50  PCE-CT    Pardubice to Česká Třebová

    """

  with_example(() => {
    expect run_rows("", trains, example_requests("V-101")) == CommandResult { stdout }
  })
}

test "diversions follow a kept plan and one another, by departure and then by row" with scenarios {
  trains = """
    Pn 2,electric,7.1.2027,22:10,Kolín,KO-PCE/1,30
    Pn 1,electric,7.1.2027,22:10,Kolín,KO-PCE/1,30
    Os 3,electric,7.1.2027,22:09,Kolín,KO-PCE/1,30
    R 4,electric,7.1.2027,22:14,Kolín,KO-PCE/2,30
    """

  stdout = """
    Advisory for 4 trains and 1 request: 0 stranded, 0 crowded out, 3 diverted, 1 as planned.

    DIVERTED Os 3 (electric), 7.1.2027 22:09 from Kolín to Pardubice
      Planned route closed by: V-101 (TO Kolín)
      Arrives 7.1.2027 22:34, on time
        22:09  22:34  KO-PCE/2  Kolín to Pardubice

    DIVERTED Pn 2 (electric), 7.1.2027 22:10 from Kolín to Pardubice
      Planned route closed by: V-101 (TO Kolín)
      Arrives 7.1.2027 22:44, 9 min late
        22:10  22:19  (wait)    Kolín
        22:19  22:44  KO-PCE/2  Kolín to Pardubice

    DIVERTED Pn 1 (electric), 7.1.2027 22:10 from Kolín to Pardubice
      Planned route closed by: V-101 (TO Kolín)
      Arrives 7.1.2027 22:49, 14 min late
        22:10  22:24  (wait)    Kolín
        22:24  22:49  KO-PCE/2  Kolín to Pardubice

    """

  with_example(() => {
    expect run_rows("--headway 5", trains, example_requests("V-101")) == CommandResult { stdout }
  })
}

test "a diversion crowds out a later train, which then holds no track" with scenarios {
  trains = """
    Os 1,electric,7.1.2027,22:00,Kolín,KO-PCE/1,30
    Os 2,electric,7.1.2027,22:05,Pardubice,KO-PCE/1,19
    Os 4,electric,7.1.2027,22:10,Pardubice,KO-PCE/1,15
    """

  stdout = """
    Advisory for 3 trains and 1 request: 0 stranded, 1 crowded out, 2 diverted, 0 as planned.

    CROWDED OUT Os 2 (electric), 7.1.2027 22:05 from Pardubice to Kolín
      Planned route closed by: V-101 (TO Kolín)
      No free route arrives by 7.1.2027 22:49, 19 min late
      Track taken by: Os 1 (7.1.2027 22:00)

    DIVERTED Os 1 (electric), 7.1.2027 22:00 from Kolín to Pardubice
      Planned route closed by: V-101 (TO Kolín)
      Arrives 7.1.2027 22:25, on time
        22:00  22:25  KO-PCE/2  Kolín to Pardubice

    DIVERTED Os 4 (electric), 7.1.2027 22:10 from Pardubice to Kolín
      Planned route closed by: V-101 (TO Kolín)
      Arrives 7.1.2027 22:50, 15 min late
        22:10  22:25  (wait)    Pardubice
        22:25  22:50  KO-PCE/2  Pardubice to Kolín

    """

  with_example(() => {
    expect run_rows("--headway 3", trains, example_requests("V-101"))
      == CommandResult { exit_code: 1, stdout }
  })
}

test "crowded-out trains come between the stranded and the diverted" with scenarios {
  trains = """
    Pn 62011,diesel,8.1.2027,00:40,Kolín,KO-PCE/1,150
    Os 5001,electric,7.1.2027,22:00,Kolín,KO-PCE/1,30
    R 894,electric,7.1.2027,23:00,Pardubice,KO-PCE/2,15
    R 892,electric,7.1.2027,22:30,Pardubice,KO-PCE/2,15
    R 890,electric,7.1.2027,21:50,Pardubice,KO-PCE/2,15
    Nex 60104,electric,8.1.2027,00:10,Praha,PHA-KO KO-PCE/1 PCE-CT,150
    """

  stdout = """
    Advisory for 6 trains and 3 requests: 1 stranded, 1 crowded out, 1 diverted, 3 as planned.

    STRANDED Nex 60104 (electric), 8.1.2027 00:10 from Praha to Česká Třebová
      No route arrives by 8.1.2027 04:25, 150 min late
      Blocked together by: V-101 (TO Kolín), V-207 (OTV Pardubice), V-315 (TO Chlumec)
      Freed by withdrawing any one of: V-101 (TO Kolín), V-207 (OTV Pardubice), V-315 (TO Chlumec)

    CROWDED OUT Os 5001 (electric), 7.1.2027 22:00 from Kolín to Pardubice
      Planned route closed by: V-101 (TO Kolín)
      No free route arrives by 7.1.2027 22:55, 30 min late
      Track taken by: R 890 (7.1.2027 21:50), R 892 (7.1.2027 22:30)

    DIVERTED Pn 62011 (diesel), 8.1.2027 00:40 from Kolín to Pardubice
      Planned route closed by: V-101 (TO Kolín)
      Arrives 8.1.2027 03:20, 135 min late
        00:40  01:40  KO-HB   Kolín to Havlíčkův Brod
        01:40  03:20  HB-PCE  Havlíčkův Brod to Pardubice

    """

  with_example(() => {
    expect run_rows("--headway 3", trains, example_requests("V-101 V-207 V-315"))
      == CommandResult { exit_code: 1, stdout }
  })
}

test "a train goes round if waiting for another would run it into a closure" with scenarios {
  trains = """
    Nex 60102,electric,7.1.2027,22:50,Kolín,KO-PCE/1,60
    R 898,electric,7.1.2027,22:45,Pardubice,KO-PCE/2,15
    """

  stdout = """
    Advisory for 2 trains and 2 requests: 0 stranded, 0 crowded out, 1 diverted, 1 as planned.

    DIVERTED Nex 60102 (electric), 7.1.2027 22:50 from Kolín to Pardubice
      Planned route closed by: V-101 (TO Kolín)
      Arrives 8.1.2027 00:01, 46 min late
        22:50  22:58  VO-KO   Kolín to Velký Osek
        22:58  23:43  VO-HK   Velký Osek to Hradec Králové
        23:43  00:01  HK-PCE  Hradec Králové to Pardubice

    """

  with_example(() => {
    expect run_rows("--headway 3", trains, example_requests("V-101 V-207"))
      == CommandResult { stdout }
  })
}

test "a clash between two plans that are kept isn't reported" with scenarios {
  trains = """
    Os 1,electric,7.1.2027,22:00,Kolín,KO-PCE/2,30
    Os 2,electric,7.1.2027,22:05,Pardubice,KO-PCE/2,30
    """

  stdout = """
    Advisory for 2 trains and 1 request: 0 stranded, 0 crowded out, 0 diverted, 2 as planned.

    """

  with_example(() => {
    expect run_rows("--headway 60", trains, example_requests("V-101")) == CommandResult { stdout }
  })
}

test "a headway has to be a whole number of minutes from 1 to 60" with scenarios {
  value = each("0", "61", "-3", "2.5", "3m", "x", "''", "99999999999999999999")
  with_example(() => {
    outcome = run_check("--headway {value}")
    expect outcome.exit_code == 2 and outcome.stdout == "" and outcome.stderr.contains("headway")
  })
}

test "a train waits on its plan if that's as soon, and so leaves room for another" with scenarios {
  trains = """
    Nex 1,electric,9.1.2027,00:30,Praha,PHA-VO VO-HK HK-PCE PCE-CT,150
    Os 2,electric,9.1.2027,00:35,Pardubice,KO-PCE/1 PHA-KO,5
    """

  requests = """
    V-1,TO,PCE-CT,9.1.2027,,01:00,04:00
    V-2,TO,KO-PCE/1,8.1.2027,,22:00,04:00
    """

  stdout = """
    Advisory for 2 trains and 2 requests: 0 stranded, 0 crowded out, 2 diverted, 0 as planned.

    DIVERTED Nex 1 (electric), 9.1.2027 00:30 from Praha to Česká Třebová
      Planned route closed by: V-1 (TO)
      Arrives 9.1.2027 04:40, 97 min late
        00:30  01:20  PHA-VO  Praha to Velký Osek
        01:20  02:05  VO-HK   Velký Osek to Hradec Králové
        02:05  02:23  HK-PCE  Hradec Králové to Pardubice
        02:23  04:00  (wait)  Pardubice
        04:00  04:40  PCE-CT  Pardubice to Česká Třebová

    DIVERTED Os 2 (electric), 9.1.2027 00:35 from Pardubice to Praha
      Planned route closed by: V-2 (TO)
      Arrives 9.1.2027 01:40, on time
        00:35  01:00  KO-PCE/2  Pardubice to Kolín
        01:00  01:40  PHA-KO    Kolín to Praha

    """

  with_example(() => {
    expect run_rows("--headway 5", trains, requests) == CommandResult { stdout }
  })
}

test "the plan wins a tie, and loses to a route that's a minute sooner" with scenarios {
  sections = """
    section,from,to,minutes,wired
    A-X,A,X,10,yes
    X-B,X,B,9,yes
    A-Y,A,Y,10,yes
    Y-B,Y,B,10,yes
    B-C,B,C,10,yes
    """

  trains = """
    T 1,diesel,7.1.2027,22:00,A,A-Y Y-B +2 B-C,60
    T 2,diesel,7.1.2027,22:20,C,B-C Y-B A-Y,60
    """

  stdout = """
    Advisory for 2 trains and 1 request: 0 stranded, 2 diverted, 0 as planned.

    DIVERTED T 1 (diesel), 7.1.2027 22:00 from A to C
      Planned route closed by: V-1 (TO)
      Arrives 7.1.2027 22:40, 8 min late
        22:00  22:10  A-Y     A to Y
        22:10  22:20  Y-B     Y to B
        22:20  22:30  (wait)  B
        22:30  22:40  B-C     B to C

    DIVERTED T 2 (diesel), 7.1.2027 22:20 from C to A
      Planned route closed by: V-1 (TO)
      Arrives 7.1.2027 22:59, 9 min late
        22:20  22:30  (wait)  C
        22:30  22:40  B-C     C to B
        22:40  22:49  X-B     B to X
        22:49  22:59  A-X     X to A

    """

  with_example(() => {
    write_file("track", sections)
    expect run_rows("", trains, "V-1,TO,B-C,7.1.2027,,22:00,22:30") == CommandResult { stdout }
  })
}

test "an out-and-back train runs through its last station, and makes its stops" with scenarios {
  trains = """
    Mn 3,electric,7.1.2027,22:00,Kolín,KO-PCE/1 +2 HK-PCE +4 HK-PCE,120
    Mn 4,diesel,7.1.2027,22:10,Kolín,KO-PCE/1 PCE-CT +10 PCE-CT,60
    """

  stdout = """
    Advisory for 2 trains and 4 requests: 0 stranded, 2 diverted, 0 as planned.

    DIVERTED Mn 3 (electric), 7.1.2027 22:00 from Kolín to Pardubice
      Planned route closed by: V-101 (TO Kolín)
      Arrives 7.1.2027 23:07, on time
        22:00  22:25  KO-PCE/2  Kolín to Pardubice
        22:25  22:27  (wait)    Pardubice
        22:27  22:45  HK-PCE    Pardubice to Hradec Králové
        22:45  22:49  (wait)    Hradec Králové
        22:49  23:07  HK-PCE    Hradec Králové to Pardubice

    DIVERTED Mn 4 (diesel), 7.1.2027 22:10 from Kolín to Pardubice
      Planned route closed by: V-101 (TO Kolín)
      Arrives 8.1.2027 00:05, on time
        22:10  22:35  KO-PCE/2  Kolín to Pardubice
        22:35  23:15  PCE-CT    Pardubice to Česká Třebová
        23:15  23:25  (wait)    Česká Třebová
        23:25  00:05  PCE-CT    Česká Třebová to Pardubice

    """

  with_example(() => {
    expect run_rows("", trains, example_requests("V-101 V-207 V-315 V-420"))
      == CommandResult { stdout }
  })
}

test "it ends at its last station the first time, if it couldn't be back in time" with scenarios {
  trains = "Mn 3,electric,7.1.2027,22:00,Kolín,KO-PCE/1 +2 HK-PCE +4 HK-PCE,30"
  requests = """
    V-1,TO,KO-PCE/1,7.1.2027,,22:00,04:00
    V-2,TO,HK-PCE,7.1.2027,,23:00,04:00
    """

  stdout = """
    Advisory for 1 train and 2 requests: 0 stranded, 1 diverted, 0 as planned.

    DIVERTED Mn 3 (electric), 7.1.2027 22:00 from Kolín to Pardubice
      Planned route closed by: V-1 (TO), V-2 (TO)
      Arrives 7.1.2027 22:25, 42 min early
      Stops dropped or cut short: Hradec Králové
        22:00  22:25  KO-PCE/2  Kolín to Pardubice

    """

  with_example(() => {
    expect run_rows("", trains, requests) == CommandResult { stdout }
  })
}
