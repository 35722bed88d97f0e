#!/usr/bin/env python3
"""Runs the built program, $PROGRAM, on large sites where every service needs one blocked hub."""
from running import run, server, service, system


def copy_with_hub():
    """Returns the services, and the systems and their twins by the systems' names."""
    count, shared = 2000, 500
    systems = {f"y{n}": system(f"y{n}", "app") for n in range(count)}
    systems["hub"] = system("hub", "hub", depends_on=[f"y{n}" for n in range(shared)])
    twins = {}
    for name, each in systems.items():
        each["max_backup_age"] = "1h"
        twins[name] = server(f"dr-{name}", each["role"], backup_age="5m",
                             depends_on=[f"dr-{other}" for other in each.get("depends_on", [])])
    return [service(f"v{n}", ["hub", f"y{count - 1 - n}"]) for n in range(1000)], systems, twins


def stale_hub(systems, twins):
    twins["hub"]["backup_age"] = "9h"


def small_hub(systems, twins):
    systems["hub"]["capacity"] = {"cpus": 8}


def hub_that_points_to_production(systems, twins):
    twins["hub"]["depends_on"].append("10.1.4.7")


def small_hub_in_the_large_role(systems, twins):
    systems["hub"].update(role="app", capacity={"cpus": 8}, max_servers=2)
    twins["hub"].update(role="app", capacity={"cpus": 4})


def stale_replica_under_the_hub(systems, twins):
    twins["y499"].update(backup_age="9h", stands_in_for="y499")


def one_short_under_the_hub(systems, twins):
    """Each of the hub's systems could be placed, but not all of them."""
    for name in systems["hub"]["depends_on"]:
        systems[name]["role"] = twins[name]["role"] = "farm"
    twins["y0"]["backup_age"] = "9h"
    twins["hub"]["depends_on"] = []


for change in [stale_hub, small_hub, hub_that_points_to_production, small_hub_in_the_large_role,
               stale_replica_under_the_hub, one_short_under_the_hub]:
    services, systems, twins = copy_with_hub()
    change(systems, twins)
    report = run(change.__name__, services, list(systems.values()), list(twins.values()), max_seconds=10)
    assert "0 ready, 0 late, 1000 blocked" in report and "\n1. " in report and "\n2. " not in report
