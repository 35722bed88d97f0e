// Input that's refused. urls.tests has the URLs.
import server/scenarios { CommandResult, run_command }
import ../main { good_server, one_service, run_with, with_tool }

test "input that can't be used exits with 2, and names the file" with scenarios {
  with_tool(() => {
    expect run_command("p x")
      == CommandResult { exit_code: 2, stderr: "standby: x: no such file or folder\n" }
    expect run_command("p").exit_code == 2
    expect run_command("s p").stderr.starts_with("standby: s: outside: ")
    expect run_with(good_server.replace("1h", "1")) == CommandResult {
      exit_code: 2,
      stderr: "standby: s: line 1: systems[0].start_time: "
        + "must be a time in whole seconds, such as 45s, 1h 30m or 7d\n",
    }
  })
}

test "CPUs against cpus is refused, and both are named" with scenarios {
  production = one_service.replace(`"version"`, `"capacity": {"CPUs": 4}, "version"`)
  with_tool(() => {
    expect run_with(good_server.replace("}", `, "capacity": {"cpus": 4}}`), production)
      == CommandResult {
        exit_code: 2,
        stderr: `standby: s: the resources "CPUs" of "db" and "cpus" of "dr" differ only in case`
          + "\n",
      }
  })
}

test "a range of addresses isn't taken for a host's name" with scenarios {
  production = one_service.replace(
    "10.1.0.0/16",
    each("10.1.4.1-10.1.4.9", "10.1.x.x", "10.1.x.y", "tcp://10.1.0.0/16"),
  )
  spare =
    `{"name": "x", "role": "y", "version": "1", "start_time": "0s", "depends_on": ["10.1.4.7"]}`
  with_tool(() => {
    expect run_with("{good_server}, {spare}", production) == CommandResult {
      exit_code: 2,
      stderr: "standby: p: line 1: addresses[0]: "
        + "must be an address, a network such as 10.1.0.0/16, or *.DOMAIN\n",
    }
  })
}

test "two spellings of an IP address can't name two systems" with scenarios {
  production = `
    {"services": [
      {"name": "Records", "tier": 1, "depends_on": ["fd00::7"]}],
     "systems": [
      {"name": "fd00::7", "role": "database", "version": "1"},
      {"name": "fd00:0::7", "role": "database", "version": "1"}]}
    `
  servers = `
    {"name": "dr-db", "role": "database", "version": "1", "start_time": "1m"}
    `
  stderr = "standby: p: the name \"fd00:0::7\" is used twice\n"
  with_tool(() => {
    expect run_with(servers, production) == CommandResult { exit_code: 2, stderr }
  })
}
