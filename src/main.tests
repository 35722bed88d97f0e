// These tests run the real main on a simulated machine.
import server/scenarios { run_command }

test "it takes two inventories" with scenarios {
  scenarios.run(main, autostart: false, () => {
    expect run_command("--help").stdout.contains("PRODUCTION STANDBY")
    expect run_command("production.json").exit_code == 2
  })
}
