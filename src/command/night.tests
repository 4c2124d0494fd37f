// The list for one night, which --night asks for.
import server/scenarios { CommandResult, write_file }
import ./example { advisory, run_check, run_rows, trains_file, with_example }

// The example's trains, and one on the night before them and on the night after.
const three_nights = trains_file
  + "R 895,electric,6.1.2027,22:10,Kolín,KO-PCE/1,15\n"
  + "R 899,electric,8.1.2027,22:10,Kolín,KO-PCE/1,15\n"

fn run_night(date: Str) -> CommandResult { run_check("--night '{date}'") }

test "a night has its own trains and requests, however its date is written" with scenarios {
  date =
    each("7.1.2027", "07.01.2027", "2027-01-07", " 7. 1. 2027 ", "7.\u{a0}1.\u{a0}2027\u{200b}")
  summary = "4 trains and 3 requests: 1 stranded, 2 diverted, 1 as planned."
  stdout = "Advisory for the night of 7.1.2027, {summary}{advisory[advisory.find_or_end('\n')..]}"
  with_example(() => {
    write_file("trains", three_nights)
    expect run_night(date) == CommandResult { exit_code: 1, stdout }
  })
}

test "a train that's stranded on another night doesn't change the exit code" with scenarios {
  stdout = """
    Advisory for the night of 8.1.2027, 1 train and 3 requests: 0 stranded, 1 diverted, 0 as planned.

    DIVERTED R 899 (electric), 8.1.2027 22:10 from Kolín to Pardubice
      Planned route closed by: V-101 (TO Kolín)
      Arrives 8.1.2027 22:35, on time
        22:10  22:35  KO-PCE/2  Kolín to Pardubice

    """

  with_example(() => {
    write_file("trains", three_nights)
    expect run_night("2027-01-08") == CommandResult { stdout }
  })
}

test "a night with no trains gets the first line alone" with scenarios {
  (date, requests) =
    each(("10.1.2027", "1 request"), ("1.1.1000", "0 requests"), ("31.12.9999", "0 requests"))

  counts = "0 trains and {requests}: 0 stranded, 0 diverted, 0 as planned"
  with_example(() => {
    write_file("trains", three_nights)
    expect run_night(date)
      == CommandResult { stdout: "Advisory for the night of {date}, {counts}.\n" }
  })
}

test "a night includes its first noon, and not its last" with scenarios {
  trains = """
    Os 1,diesel,7.1.2027,11:59,Praha,PHA-KO,0
    Os 2,diesel,7.1.2027,12:00,Kolín,KO-PCE/1,0
    Os 3,diesel,8.1.2027,11:59,Praha,PHA-KO,0
    Os 4,diesel,8.1.2027,12:00,Pardubice,PCE-CT,0
    """

  requests = """
    V-1,TO Kolín,KO-HB,7.1.2027,,08:00,12:00
    V-2,TO Kolín,KO-PCE/1,7.1.2027,,08:00,12:01
    V-3,TO Chlumec,VO-HK,8.1.2027,,11:59,15:00
    V-4,TO Choceň,PCE-CT,8.1.2027,,12:00,15:00
    """

  stdout = """
    Advisory for the night of 7.1.2027, 2 trains and 2 requests: 0 stranded, 1 diverted, 1 as planned.

    DIVERTED Os 2 (diesel), 7.1.2027 12:00 from Kolín to Pardubice
      Planned route closed by: V-2 (TO Kolín)
      Arrives 7.1.2027 12:25, on time
        12:00  12:25  KO-PCE/2  Kolín to Pardubice

    """

  with_example(() => {
    expect run_rows("--night 7.1.2027", trains, requests) == CommandResult { stdout }
  })
}

test "a night ends at noon on the new clocks" with scenarios {
  trains = """
    Os 1,electric,30.10.2027,11:30,Kolín,KO-PCE/1,0
    Os 2,electric,31.10.2027,11:30,Kolín,KO-PCE/1,0
    Os 3,electric,31.10.2027,12:00,Kolín,KO-PCE/1,0
    """

  requests = """
    V-1,TO Kolín,KO-PCE/1,31.10.2027,,11:15,11:45
    V-2,TO Chlumec,VO-HK,30.10.2027,,11:00,12:00
    """

  stdout = """
    Advisory for the night of 30.10.2027, 1 train and 1 request: 0 stranded, 1 diverted, 0 as planned.

    DIVERTED Os 2 (electric), 31.10.2027 11:30 from Kolín to Pardubice
      Planned route closed by: V-1 (TO Kolín)
      Arrives 31.10.2027 11:55, on time
        11:30  11:55  KO-PCE/2  Kolín to Pardubice

    """

  with_example(() => {
    expect run_rows("--night 30.10.2027", trains, requests) == CommandResult { stdout }
  })
}

test "a night's crowded-out trains are listed and counted" with scenarios {
  trains = """
    R 890,electric,7.1.2027,21:50,Pardubice,KO-PCE/2,15
    Os 5001,electric,7.1.2027,22:00,Kolín,KO-PCE/1,10
    Os 5003,electric,8.1.2027,00:30,Kolín,KO-PCE/1,10
    Os 5005,electric,8.1.2027,22:00,Kolín,KO-PCE/1,10
    """

  requests = """
    V-101,TO Kolín,KO-PCE/1,4.1.2027,8.1.2027,22:00,04:30
    """

  stdout = """
    Advisory for the night of 7.1.2027, 3 trains and 1 request: 0 stranded, 1 crowded out, 1 diverted, 1 as planned.

    CROWDED OUT Os 5001 (electric), 7.1.2027 22:00 from Kolín to Pardubice
      Planned route closed by: V-101 (TO Kolín)
      No free route arrives by 7.1.2027 22:35, 10 min late
      Track taken by: R 890 (7.1.2027 21:50)

    DIVERTED Os 5003 (electric), 8.1.2027 00:30 from Kolín to Pardubice
      Planned route closed by: V-101 (TO Kolín)
      Arrives 8.1.2027 00:55, on time
        00:30  00:55  KO-PCE/2  Kolín to Pardubice

    """

  with_example(() => {
    expect run_rows("--headway 3 --night 7.1.2027", trains, requests)
      == CommandResult { exit_code: 1, stdout }
  })
}

test "the trains of the nights before and after still hold their track" with scenarios {
  trains = """
    Os 1,electric,7.1.2027,11:50,Pardubice,KO-PCE/1,0
    Os 2,electric,7.1.2027,12:00,Kolín,KO-PCE/1,10
    Os 3,electric,8.1.2027,11:50,Kolín,KO-PCE/1,10
    Os 4,electric,8.1.2027,12:00,Pardubice,KO-PCE/2,0
    """

  requests = "V-1,TO Kolín,KO-PCE/1,7.1.2027,8.1.2027,11:00,13:00"
  stdout = """
    Advisory for the night of 7.1.2027, 2 trains and 1 request: 0 stranded, 2 crowded out, 0 diverted, 0 as planned.

    CROWDED OUT Os 2 (electric), 7.1.2027 12:00 from Kolín to Pardubice
      Planned route closed by: V-1 (TO Kolín)
      No free route arrives by 7.1.2027 12:35, 10 min late
      Track taken by: Os 1 (7.1.2027 11:50)

    CROWDED OUT Os 3 (electric), 8.1.2027 11:50 from Kolín to Pardubice
      Planned route closed by: V-1 (TO Kolín)
      No free route arrives by 8.1.2027 12:25, 10 min late
      Track taken by: Os 4 (8.1.2027 12:00)

    """

  with_example(() => {
    expect run_rows("--night 7.1.2027 --headway 3", trains, requests)
      == CommandResult { exit_code: 1, stdout }
  })
}

test "a request that starts after the night isn't counted, but still stops its trains"
    with scenarios {
  trains = "Os 1,electric,8.1.2027,11:50,Pardubice,PCE-CT,0"
  requests = "V-1,TO Choceň,PCE-CT,8.1.2027,,12:00,15:00"
  stdout = """
    Advisory for the night of 7.1.2027, 1 train and 0 requests: 1 stranded, 0 diverted, 0 as planned.

    STRANDED Os 1 (electric), 8.1.2027 11:50 from Pardubice to Česká Třebová
      No route arrives by 8.1.2027 12:30, on time
      Blocked outright by: V-1 (TO Choceň)
      Freed by withdrawing any one of: V-1 (TO Choceň)

    """

  with_example(() => {
    expect run_rows("--night 7.1.2027", trains, requests) == CommandResult { exit_code: 1, stdout }
  })
}

test "a date that the files would refuse gets the same complaint after --night" with scenarios {
  (date, complaint) = each(
    ("29.2.2027", "there's no such day as 29.2.2027"),
    ("7.1.27", `"7.1.27" needs a year of four digits`),
    (" tonight ", `"tonight" isn't a date such as 7.1.2027 or 2027-01-07`),
    ("", `"" isn't a date such as 7.1.2027 or 2027-01-07`),
  )

  with_example(() => {
    expect run_night(date)
      == CommandResult { exit_code: 2, stderr: "closure-check: --night: {complaint}\n" }
    expect run_rows("", "T,diesel,{date},22:00,Praha,PHA-KO,0", "").stderr
      == "closure-check: trains: line 2: {complaint}\n"
  })
}

// Each of the other trains would be tried on every night for 1,900 years, so judging the ones on
// either side of the night makes this run out of time.
test "without a headway, other nights' trains are only read" with scenarios {
  date = each("6.1.2027", "8.1.2027")
  others = "Pn 1,diesel,{date},22:00,Pardubice,PCE-CT,999999999\n".repeat(200)
  trains = "{others}Os 1,diesel,7.1.2027,22:00,Praha,PHA-KO,0"
  requests = "V-1,TO,PCE-CT,1.1.2027,31.12.9999,00:00,24:00"
  counts = "1 train and 1 request: 0 stranded, 0 diverted, 1 as planned"
  with_example(() => {
    expect run_rows("--night 7.1.2027", trains, requests)
      == CommandResult { stdout: "Advisory for the night of 7.1.2027, {counts}.\n" }
  })
}

test "a mistake in another night's row still stops the run" with scenarios {
  with_example(() => {
    write_file("trains", "{three_nights}R 901,electric,20.1.2027,22:10,Kolín,KO-PCE/3,15\n")
    outcome = run_night("7.1.2027")
    expect outcome.exit_code == 2 and outcome.stdout == "" and outcome.stderr.contains("KO-PCE/3")
  })
}
