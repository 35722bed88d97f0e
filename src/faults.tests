import ./samples { capacity, pairing_of, server, service, sites_of, span, system }

// The faults of a system that's paired with all of these servers.
fn faults_of(wanted: System, servers: [Server]) -> List<Fault> {
  sites = sites_of([service("Records", 1, ["db"])], [wanted], servers)
  pairing = pairing_of(sites, List.filled_by(servers.size, at => (at, 0)))
  of_part(sites, pairing, :system(SystemId.at(sites.systems, 0)))
}

expect faults_of(system("db", "sql"), []) == [Fault.unpaired]
expect faults_of(system("db", "SQL"), [server("other name", "sql")]).is_empty()

test "another version has to be listed, even a newer one" {
  newer = Server { ..server("a", "sql"), version: "2" }
  expect faults_of(system("db", "sql"), [newer]) is [:wrong_version(_)]
  expect faults_of(System { ..system("db", "sql"), also_accepts: ["2"] }, [newer]).is_empty()
}

test "a backup may be as old as the limit, but not older or missing" {
  db = System { ..system("db", "sql"), max_backup_age: span(1h) }
  plain = server("a", "sql")
  expect faults_of(db, [Server { ..plain, backup_age: span(1h) }]).is_empty()
  expect faults_of(db, [Server { ..plain, backup_age: span(1h + 1s) }]) is [:stale_backup(_)]
  expect faults_of(db, [plain]) is [:stale_backup(_)]
}

test "servers add up in every resource, and one that isn't listed counts as nothing" {
  db = System { ..system("db", "sql"), capacity: capacity(16, 64), max_servers: 2 }
  half = Server { ..server("a", "sql"), capacity: capacity(8, 32) }
  expect faults_of(db, [half, Server { ..half, name: "b" }]).is_empty()
  expect faults_of(db, [half, server("b", "sql", cpus: 8)]) == [Fault.too_small("memory")]
}

test "the largest amounts add up" {
  most = Int.max_value()
  db = System { ..system("db", "sql", cpus: most), max_servers: 2 }
  expect faults_of(db, [server("a", "sql", cpus: most), server("b", "sql", cpus: most)]).is_empty()
}

test "a spare server is outdated if it suits no production system in its role" {
  sites = sites_of(
    [service("Records", 1, ["db"])],
    [system("db", "sql")],
    [
      server("current", "sql"),
      Server { ..server("old", "sql"), version: "0" },
      server("only at standby", "storage"),
    ],
  )
  faults = List.filled_by(3, at => {
    of_part(sites, Pairing.new(), :server(ServerId.at(sites.servers, at)))
  })

  expect faults[0].is_empty() and faults[1] == [Fault.outdated] and faults[2].is_empty()
}
