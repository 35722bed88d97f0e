#!/usr/bin/env python3
"""Runs the built program, $PROGRAM, on large sites that use stands_in_for."""
import random

from running import CAUTION, run, server, service, system


def replica(name, role, **rest):
    return server(f"dr-{name}", role, stands_in_for=name, **rest)


def long_chain_in_one_role():
    """The last ten are free, and the first points to an orphan."""
    count = 50_000
    systems = [system(f"p{n}", "app", depends_on=[f"p{n - 1}"] if n else []) for n in range(count)]
    servers = [replica(f"p{n}", "app", depends_on=[f"dr-p{n - 1}" if n else "dr-old"]) for n in range(count)]
    for each in servers[-10:]:
        del each["stands_in_for"]
    report = run("chain", [service("v", [f"p{count - 1}"])], systems, servers + [replica("old", "app")])
    assert "Stands in for old, but production has no such system.\n   Blocks tier 1: v\n" in report
    assert report.count(" yes\n") == count - 10 and "\n2. " not in report


def every_app_on_the_wrong_database():
    count, services, systems, servers = 2500, [], [], []
    for n in range(count):
        services.append(service(f"v{n}", [f"app{n}"]))
        systems += [system(f"db{n}", "database"), system(f"app{n}", "app", depends_on=[f"db{n}"])]
        servers += [replica(f"db{n}", "database"), replica(f"app{n}", "app", depends_on=[f"dr-db{(n + 1) % count}"])]
    report = run("wrong databases", services, systems, servers)
    assert f"0 late, {count} blocked" in report and report.count("which stands in for") == count


def one_app_with_many_wrong_wires():
    count = 5000
    names = [f"db{n}" for n in range(2 * count)]
    systems = [system(name, "database") for name in names] + [system("app", "app", depends_on=names[:count])]
    servers = [replica(name, "database") for name in names]
    servers.append(replica("app", "app", depends_on=[f"dr-{name}" for name in names[count:]]))
    report = run("many wrong wires", [service("v", ["app"])], systems, servers)
    assert report.count("but app depends on db0.") == count


def unrelated_wiring_with_none_free():
    """Without the field, a site like this has too many exchanges to try."""
    count, rng = 3000, random.Random(1)
    wiring = lambda prefix: [f"{prefix}{rng.randrange(count)}" for _ in range(2)]
    systems = [system(f"p{n}", f"r{n % 100}", depends_on=wiring("p")) for n in range(count)]
    servers = [replica(f"p{n}", f"r{n % 100}", depends_on=wiring("dr-p")) for n in range(count)]
    report = run("none free", [service("v", ["p0"])], systems, servers)
    assert "A circle of dependencies" in report and CAUTION not in report


def one_huge_group_half_reserved():
    count = 5000
    systems = [system("p", "grid", capacity={"cpus": count}, max_servers=count)]
    servers = [server(f"s{n}", "grid", capacity={"cpus": 1}) for n in range(count)]
    for each in servers[::2]:
        each["stands_in_for"] = "p"
    assert "1 ready" in run("group", [service("v", ["p"])], systems, servers)


long_chain_in_one_role()
every_app_on_the_wrong_database()
one_app_with_many_wrong_wires()
unrelated_wiring_with_none_free()
one_huge_group_half_reserved()
