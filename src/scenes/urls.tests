// URLs in a standby system's `depends_on`.
import server/scenarios { CommandResult, run_command, write_file }
import ../main { good_server, run_with, with_tool }

const one_app = `
  {"addresses": ["10.1.0.0/16", "*.main.example"],
   "services": [{"name": "Records", "tier": 1, "depends_on": ["app"]}],
   "systems": [{"name": "app", "role": "app", "version": "1"}]}
  `

const app_and_cache = `
  {"name": "dr-cache", "role": "cache", "version": "1", "start_time": "5m"},
  {"name": "dr-app", "role": "app", "version": "1", "start_time": "1m", "depends_on": [ENTRIES]}
  `

test "a URL that hides a production address is refused, and isn't repeated" with scenarios {
  entry = each(
    "jdbc:sqlserver://10.1.4.7:1433;user=app@dr",
    "jdbc:sqlserver://10.1.4.7:1433;user=sa;password=P@ssw0rd",
    "postgres://app:[REDACTED]@10.1.4.7/records",
    "postgres://localhost/records?host=10.1.4.7",
    "ldap://dr/,ldap://10.1.4.7/",
  )
  with_tool(() => {
    expect run_with(good_server.replace("}", `, "depends_on": ["` + entry + `"]}`))
      == CommandResult {
        exit_code: 2,
        stderr: "standby: s: systems[0].depends_on[0]: must be a system's name or one address\n",
      }
  })
}

test "a URL with a production address after its host is refused" with scenarios {
  entry = each(
    "redis://dr-cache?host[10.1.4.7:6379]&redis_cluster=1",
    "zk://dr-cache:2181/solr,10.1.4.7:2181/solr",
    "http://dr-cache/?upstream=ehr.main.example/api",
    "sqlserver://dr-cache:1433?mirror=10.1.4.7%5CSQL1",
    "postgres://dr-cache/db?fallback=10.1.4.7%3A5432&password=a%ff",
  )
  with_tool(() => {
    expect run_with(app_and_cache.replace("ENTRIES", "\"{entry}\""), one_app) == CommandResult {
      exit_code: 2,
      stderr: "standby: s: systems[1].depends_on[0]: must be a system's name or one address\n",
    }
  })
}

test "a URL with only the likeness of a production address after its host passes" with scenarios {
  entries = `
    "http://dr-cache/index.html",
    "http://dr-cache/api/v10.1.4.7/domain.example?timeout=2.5&password=a%ff", "0.pool.ntp.org"
    `
  expected = """
    The standby site could cope.
    Of 1 service: 1 ready, 0 late, 0 blocked.

    SERVICES
    Tier  Service  Status  Up after  Target  Gaps
    1     Records  ready   6m        -       -

    PAIRS
    Production  Role  Up after  Standby  Backup age
    app         app   6m        dr-app   -

    UNPAIRED STANDBY SYSTEMS
    Standby   Role
    dr-cache  cache

    """
  with_tool(() => {
    servers = app_and_cache.replace("ENTRIES", entries)
    write_file("p", one_app)
    write_file("s", `{"outside": ["0.pool.ntp.org"], "systems": [` + servers + "]}")
    expect run_command("p s") == CommandResult { stdout: expected }
  })
}
