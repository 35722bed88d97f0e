#!/usr/bin/env python3
"""Runs the built program, $PROGRAM, on inventories as large as a hospital network's, or larger."""
import random

from running import CAUTION, WIRING, run, server, service, system

CIRCLE = "A circle of dependencies"


def long_chain():
    count = 50_000
    systems = [system(f"p{n}", f"r{n}", depends_on=[f"p{n - 1}"] if n else []) for n in range(count)]
    servers = [server(f"s{n}", f"r{n}") for n in range(count)]
    report = run("chain", [service("v", [f"p{count - 1}"])], systems, servers, "--explain", "v")
    assert "v would be up after 34d 17h 20m." in report


def one_address_blocks_everything():
    count = 5000
    services = [service(f"v{n}", [f"p{n}"], 1 + n % 4) for n in range(count)]
    systems = [system(f"p{n}", f"r{n // 10}") for n in range(count)]
    servers = [server(f"s{n}", f"r{n // 10}", depends_on=["san"]) for n in range(count)]
    servers.append(server("san", "storage", depends_on=["10.1.0.1"]))
    report = run("one address", services, systems, servers)
    gap = report[report.index("1. san"):report.index("PAIRS")]
    assert {each["name"] for each in services} <= set(gap.replace(",", " ").split())
    report = run("one address, tier 1", services, systems, servers, "--tier", "1")
    assert report.splitlines()[2] == "Left out by --tier 1: 3,750 services." and gap in report


def left_out_circles_and_gaps():
    """Tier 2 needs a long ring, and many systems that wait for themselves. None has a counterpart."""
    count, loops = 2000, 10_000
    systems = [system(f"p{n}", "app", depends_on=[f"p{(n + 1) % count}"]) for n in range(count)]
    systems += [system(f"q{n}", "app", depends_on=[f"q{n}"]) for n in range(loops)]
    services = [service(f"v{n}", [f"q{n}"], 2) for n in range(loops)]
    services += [service("ring", ["p0"], 2), service("Sign-in", ["dc"])]
    report = run("left out", services, systems + [system("dc", "dc")], [server("dr-dc", "dc")], "--tier", "1")
    assert "Of 1 service: 1 ready" in report
    assert report.splitlines()[3].endswith(CAUTION)  # The exchanges run out of steps.
    assert report.count(CIRCLE) == loops + 1 and "No counterpart" not in report


def farm_one_server_short():
    count = 1000
    farm = [f"p{n}" for n in range(count)]
    services = [service(f"v{n}", farm) for n in range(50)]
    servers = [server(f"s{n}", "desktop") for n in range(count - 1)]
    report = run("farm", services, [system(name, "desktop") for name in farm], servers)
    assert "0 ready, 0 late, 50 blocked" in report and "\n2. " not in report
    assert CAUTION not in report


def one_huge_group():
    count = 5000
    systems = [system("p", "grid", capacity={"cpus": count}, max_servers=count)]
    servers = [server(f"s{n}", "grid", capacity={"cpus": 1}) for n in range(count)]
    assert "1 ready" in run("group", [service("v", ["p"])], systems, servers)


def drifted_network(title, roles, count):
    """Every system has a twin, but some have drifted and some are split in two."""
    rng = random.Random(1)
    systems, servers = [], []
    for n in range(count):
        role, cpus, memory = f"r{rng.randrange(roles)}", rng.choice([2, 4, 8, 16]), 2 * rng.randint(2, 32)
        needs = [f"p{rng.randrange(n // 4 + 1)}" for _ in range(2)] if n > 20 else []
        pieces = 2 if rng.random() < 0.1 else 1
        systems.append(system(f"p{n}", role, capacity={"cpus": cpus, "memory": memory},
                              max_servers=pieces, depends_on=needs))
        for piece in range(pieces):
            twin = server(f"s{n}-{piece}", role, start_time=f"{rng.randint(1, 90)}m",
                          capacity={"cpus": cpus // pieces, "memory": memory // pieces})
            drift = rng.random()
            if drift < 0.02:
                twin["version"] = "0"
            elif drift < 0.03:
                twin["depends_on"] = ["10.1.0.1"]
            servers.append(twin)
    services = [service(f"v{n}", [f"p{rng.randrange(count)}" for _ in range(5)], rng.randint(1, 4))
                for n in range(count // 5)]
    for each in services:
        each["target"] = f"{rng.randint(4, 12)}h"
    report = run(title, services, systems, servers)
    assert report.count("STILL POINTS") == sum("depends_on" in each for each in servers)
    print("  " + report.splitlines()[1], "(cut short)" if CAUTION in report else "")


def exact_copy(seed, stale=None):
    """Each application has a database with a role of its own, an app server and a web server."""
    rng = random.Random(seed)
    services, systems, servers, up_after, blocked = [], [], [], {}, set()

    def add(name, role, needs):
        minutes, capacity = 4 * rng.randint(1, 20), {"cpus": rng.choice([2, 4, 8, 16])}
        systems.append(system(name, role, capacity=capacity, depends_on=needs, max_backup_age="1h"))
        servers.append(server(f"dr-{name}", role, capacity=capacity, start_time=f"{minutes}m",
                              depends_on=[f"dr-{each}" for each in needs],
                              backup_age="2d" if name == stale else "1h"))
        up_after[name] = minutes + max([0] + [up_after[each] for each in needs])
        if name == stale or blocked.intersection(needs):
            blocked.add(name)

    for n in range(166):
        add(f"db{n}", f"data{n}", [])
        add(f"app{n}", "app", [f"db{n}"] + [f"app{rng.randrange(n)}" for _ in range(min(n, rng.randrange(3)))])
        add(f"web{n}", "web", [f"app{n}"])
        target = f"{up_after[f'web{n}'] * 5 // 4}m"
        services.append({**service(f"web{n}-service", [f"web{n}"], rng.randint(1, 3)), "target": target})
    rng.shuffle(systems)
    rng.shuffle(servers)
    report = run(f"copy with {stale or 'nothing'} stale", services, systems, servers)
    rows = [line.split() for line in report.split("\n\n")[1].splitlines()[2:]]
    assert {row[1]: row[2] for row in rows} == {
        f"web{n}-service": "blocked" if f"web{n}" in blocked else "ready" for n in range(166)}
    assert CAUTION not in report and WIRING not in report


def many_apps_on_few_databases():
    count, systems, servers = 2500, [], []
    for n in range(count):
        systems.append(system(f"db{n}", f"data{n // 10}", capacity={"cpus": 4}))
        systems.append(system(f"app{n}", f"app{n}", depends_on=[f"db{n}"]))
        servers.append(server(f"dr-db{n}", f"data{n // 10}", capacity={"cpus": 4}))
        servers.append(server(f"dr-app{n}", f"app{n}", depends_on=[f"dr-db{n - n % 10}"]))
    report = run("few databases", [service("v", [f"app{n}" for n in range(count)])], systems, servers)
    assert "1 ready" in report and report.count("reaches 4 cpus, of the 40 needed.") == count // 10


def too_many_pairings():
    """Sharing out servers of odd sizes among groups uses up the search's steps."""
    rng = random.Random(1)
    sizes = lambda low, high: {"cpus": rng.randint(low, high), "memory": rng.randint(low, high)}
    systems = [system(f"p{n}", "grid", capacity=sizes(50, 100), max_servers=3) for n in range(100)]
    servers = [server(f"s{n}", "grid", capacity=sizes(10, 50)) for n in range(240)]
    services = [service(f"v{n}", [f"p{n}"]) for n in range(100)]
    report = run("too many pairings", services, systems, servers)
    assert report.splitlines()[2].endswith(CAUTION)
    assert run("the same again", services, systems, servers) == report


def small_site_with_many_services():
    rng = random.Random(1)
    systems = [system(f"p{n}", "web", capacity={"cpus": 2}, max_servers=2) for n in range(6)]
    servers = [server(f"s{n}", "web", capacity={"cpus": 1 + n % 3}, start_time=f"{10 * n}m") for n in range(6)]
    services = [{**service(f"v{n}", [f"p{rng.randrange(6)}" for _ in range(2)]), "target": f"{3600 - n}s"}
                for n in range(3000)]
    assert CAUTION not in run("small site", services, systems, servers)


def copied_chain_on_a_small_server(is_needed):
    """The draft pairs the whole chain into one circle. Unless it's needed, every service is ready."""
    count, rng = 500, random.Random(1)
    systems = [system(f"p{n}", "app", capacity={"cpus": 16}, depends_on=[f"p{n - 1}"] if n else [])
               for n in range(count)]
    servers = [server(f"s{n}", "app", capacity={"cpus": 16 if n else 8}, depends_on=[f"s{n - 1}"] if n else [])
               for n in range(count)]
    rng.shuffle(systems)
    rng.shuffle(servers)
    services = [service("v", [f"p{count - 1}" if is_needed else "dc"])]
    report = run("copied chain", services, systems + [system("dc", "dc")], servers + [server("dr-dc", "dc")])
    assert "1. p0 (production app)" in report and "\n2. " not in report
    assert CAUTION not in report


def many_crossed_pairs():
    services, systems, servers = [], [], []
    for n in range(2500):
        services.append(service(f"v{n}", [f"portal{n}"]))
        systems.append(system(f"lab{n}", f"r{n}", capacity={"cpus": 16}))
        systems.append(system(f"portal{n}", f"r{n}", capacity={"cpus": 16}, depends_on=[f"lab{n}"]))
        servers.append(server(f"x{n}", f"r{n}", capacity={"cpus": 8}))
        servers.append(server(f"y{n}", f"r{n}", capacity={"cpus": 16}, depends_on=[f"x{n}"]))
    report = run("crossed pairs", services, systems, servers)
    assert CIRCLE not in report and CAUTION not in report


def ring_at_both_sites():
    count = 1000
    systems = [system(f"p{n}", "app", depends_on=[f"p{(n + 1) % count}"]) for n in range(count)]
    servers = [server(f"s{n}", "app", depends_on=[f"s{(n + 1) % count}"]) for n in range(count)]
    report = run("ring", [service("v", ["p0"])], systems, servers)
    assert report.count(CIRCLE) == 1 and CAUTION not in report


def chain_closed_by_one_wrong_wire():
    count = 1000
    roles = ["database"] + ["app"] * (count - 2) + ["web"]
    systems = [system(f"p{n}", roles[n], depends_on=[f"p{n - 1}"] if n else []) for n in range(count)]
    servers = [server(f"s{n}", roles[n], depends_on=[] if n else [f"s{count - 1}"]) for n in range(count)]
    report = run("wrong wire", [service("v", ["lost"])], systems + [system("lost", "absent")], servers)
    assert report.count(CIRCLE) == 1 and CAUTION not in report


def too_many_exchanges():
    """The two sites' wiring is unrelated. No pairing helps the service, so the search is sure."""
    count, rng = 3000, random.Random(1)
    wiring = lambda prefix, n: [f"{prefix}{rng.randrange(n)}" for _ in range(min(n, 2))]
    roles = [f"r{n % 100}" for n in range(count)]
    systems = [system(f"p{n}", roles[n], depends_on=wiring("p", n)) for n in range(count)]
    rng.shuffle(roles)
    servers = [server(f"s{n}", roles[n], depends_on=wiring("s", n)) for n in range(count)]
    report = run("too many exchanges", [service("v", ["lost"])], systems + [system("lost", "absent")], servers)
    assert CIRCLE in report and report.splitlines()[2].endswith(CAUTION)


long_chain()
one_address_blocks_everything()
left_out_circles_and_gaps()
farm_one_server_short()
one_huge_group()
drifted_network("many roles", roles=600, count=3000)
drifted_network("few roles", roles=10, count=1000)
exact_copy(1)
exact_copy(2, stale="db3")
exact_copy(3, stale="db100")
many_apps_on_few_databases()
too_many_pairings()
small_site_with_many_services()
copied_chain_on_a_small_server(is_needed=True)
copied_chain_on_a_small_server(is_needed=False)
many_crossed_pairs()
ring_at_both_sites()
chain_closed_by_one_wrong_wire()
too_many_exchanges()
