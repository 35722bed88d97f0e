#!/usr/bin/env python3
"""Runs the built program, $PROGRAM, on sites where it's hard to tell whether a gap could be saved."""
import random

from running import CAUTION, run, server, service, system


def unwired_copy(seed):
    """A small twin points to production, so the draft moves many systems up a size."""
    count, rng = 500, random.Random(seed)
    systems = [system(f"p{n}", "web", capacity={"cpus": 1 + n, "memory": seed % 2 * rng.randrange(4)},
                      max_servers=rng.randint(1, 1 + seed % 3)) for n in range(count)]
    servers = [server(f"s{n}", "web", capacity=each["capacity"], start_time=f"{rng.randint(1, 60)}m")
               for n, each in enumerate(systems)]
    servers[0]["depends_on"] = ["10.1.4.7"]
    services = [service(f"v{n}", [f"p{rng.randrange(count // 2)}"]) for n in range(20)]
    services.append(service("all", [each["name"] for each in systems], 2))
    report = run("unwired copy", services, systems, servers, max_seconds=30)
    assert "20 ready, 0 late, 1 blocked" in report
    assert "\n1. s0 (standby web)" in report and "\n2. " not in report


def small_site_with_many_pairings():
    """Hundreds of pairings would save one gap, and each would make every service late."""
    systems = [system(f"p{n}", "web", capacity={"cpus": 99}, max_servers=6) for n in range(4)]
    systems += [system("large", "web", capacity={"cpus": 8}), system("urgent", "web")]
    servers = [server(f"s{n}", "web", capacity={"cpus": 1}, start_time="9h") for n in range(5)]
    servers.append(server("fast", "web", capacity={"cpus": 8}))
    services = [{**service(f"v{n}", ["urgent"]), "target": "1h"} for n in range(10_000)]
    report = run("small site", services, systems, servers, max_seconds=10)
    assert report.startswith("The standby site could cope.") and report.count("(production web)") == 5


def half_too_small():
    """No exchange would save a gap, and there are steps enough to be sure of that."""
    count = 2600
    systems = [system(f"p{n}", "web", capacity={"cpus": 4, "memory": 4}) for n in range(count)]
    servers = [server(f"s{n}", "web", capacity={"cpus": 2 + n % 2 * 2, "memory": 4}) for n in range(count)]
    report = run("half too small", [service("v", ["lost"])], systems + [system("lost", "absent")], servers)
    assert report.count("Not enough cpus") == count // 2 and CAUTION not in report


def large_servers_kept_for_their_speed():
    """Each exchange that would save a gap would make all the services late, through a hub."""
    count = 500
    urgent = [system(f"u{n}", "app", depends_on=["db"]) for n in range(count)]
    large = [system(f"l{n}", "app", capacity={"cpus": 8}) for n in range(count)]
    shared = [system("db", "db"), system("hub", "hub", depends_on=[each["name"] for each in urgent])]
    servers = [server(f"slow{n}", "app", start_time="10m") for n in range(count)]
    servers += [server(f"fast{n}", "app", capacity={"cpus": 8}) for n in range(count)]
    servers += [server("dr-db", "db", start_time="30m"), server("dr-hub", "hub", start_time="30m")]
    services = [{**service(f"v{n}", ["hub"]), "target": "65m"} for n in range(2000)]
    report = run("kept for speed", services, urgent + large + shared, servers, max_seconds=15)
    assert report.startswith("The standby site could cope.") and report.count("Not enough cpus") == count


for seed in range(6):
    unwired_copy(seed)
small_site_with_many_pairings()
half_too_small()
large_servers_kept_for_their_speed()
