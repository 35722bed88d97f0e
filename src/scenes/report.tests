// The report as a whole, and the exit codes.
import server/scenarios { CommandResult, run_command, start_command }
import ../main { example_report, good_server, one_service, run_with, with_tool }

test "the example's report" with scenarios {
  with_tool(() => {
    expect run_command("p s") == CommandResult { exit_code: 1, stdout: example_report }
  })
}

test "a site that could cope exits with 0" with scenarios {
  expected = """
    The standby site could cope.
    Of 1 service: 1 ready, 0 late, 0 blocked.

    SERVICES
    Tier  Service  Status  Up after  Target  Gaps
    1     Records  ready   1h        1h      -

    PAIRS
    Production  Role  Up after  Standby  Backup age
    db          sql   1h        dr       -

    """
  with_tool(() => {
    expect run_with(good_server) == CommandResult { stdout: expected }
  })
}

test "a late service, or an empty site, exits with 1" with scenarios {
  with_tool(() => {
    result = run_with(each(good_server.replace("1h", "61m"), ""))
    expect result.exit_code == 1 and result.stdout.starts_with("The standby site could NOT cope.")
  })
}

test "a name can't forge a line or reach the terminal" with scenarios {
  with_tool(() => {
    report = run_with("", one_service.replace("Records", `A\u001b[2J\nforged`)).stdout
    expect report.contains("forged") and not report.contains("\nforged") and not report.has(27)
  })
}

test "a reader that goes away ends the tool with 141" with scenarios {
  with_tool(() => {
    process = start_command("p s")
    process.close_output()
    expect process.wait_for_exit(1m) == 141
  })
}
