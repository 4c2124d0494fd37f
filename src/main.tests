// The example, and the command's exit codes. Its other tests are in command/, by subject.
import server/scenarios { CommandResult, run_command, start_command, write_file }
import ./samples { closures_header, trains_header }
import ./command/example { advisory, closures_file, run_check, trains_file, with_example }

test "the example strands one train and diverts two" with scenarios {
  with_example(() => {
    expect run_check() == CommandResult { exit_code: 1, stdout: advisory }
  })
}

test "without any one request of the example's blocking set, nothing is stranded" with scenarios {
  withdrawn = each("V-101", "V-207", "V-315")
  with_example(() => {
    write_file(
      "closures",
      closures_file.lines().filter(line => not line.starts_with(withdrawn)).join("\n"),
    )
    outcome = run_check()
    expect outcome.exit_code == 0 and outcome.stdout.contains(" 0 stranded")
  })
}

test "a train is still stranded if the file's last train is over before its closures start"
    with scenarios {
  rows = trains_file.lines()
  with_example(() => {
    write_file("trains", "{trains_header}{rows[3]}\n{rows[1]}\n")
    outcome = run_check()
    expect outcome.exit_code == 1 and outcome.stdout.contains("\nSTRANDED Nex 60104 ")
  })
}

test "there may be no requests, or no trains" with scenarios {
  with_example(() => {
    write_file("closures", closures_header)
    expect run_check() == CommandResult {
      stdout: "Advisory for 4 trains and 0 requests: 0 stranded, 0 diverted, 4 as planned.\n",
    }

    write_file("trains", trains_header)
    expect run_check() == CommandResult {
      stdout: "Advisory for 0 trains and 0 requests: 0 stranded, 0 diverted, 0 as planned.\n",
    }
  })
}

test "bad input gives no advice, and says where the mistake is" with scenarios {
  with_example(() => {
    expect run_command("track trains x")
      == CommandResult { exit_code: 2, stderr: "closure-check: x: no such file or folder\n" }
    expect run_command("track closures trains") == CommandResult {
      exit_code: 2,
      stderr: "closure-check: closures: the header has no column \"train\"\n",
    }

    write_file("closures", closures_file.replace("10.1.2027", "29.2.2027"))
    expect run_check() == CommandResult {
      exit_code: 2,
      stderr: "closure-check: closures: line 4: there's no such day as 29.2.2027\n",
    }
  })
}

test "output that's lost has its own exit code" with scenarios {
  with_example(() => {
    process = start_command("track trains closures")
    process.close_output()
    expect process.wait_for_exit(1m) == 3
  })
}
