#!/usr/bin/env python3
"""Runs the built program, $PROGRAM, on large sites where every service needs one blocked hub."""
from running import run, server, service, system


def copy_with_hub():
    """Returns the services, and the systems and their twins by the systems' names."""
    count, shared = 2000, 500
    systems = {f"y{n}": system(f"y{n}", "app") for n in range(count)}
    systems["hub"] = system("hub", "hub", depends_on=[f"y{n}" for n in range(shared)])
    twins = {}
    for name, each in systems.items():
        each["max_backup_age"] = "1h"
        twins[name] = server(f"dr-{name}", each["role"], backup_age="5m",
                             depends_on=[f"dr-{other}" for other in each.get("depends_on", [])])
    return [service(f"v{n}", ["hub", f"y{count - 1 - n}"]) for n in range(1000)], systems, twins


def stale_hub(systems, twins):
    twins["hub"]["backup_age"] = "9h"


for change in [stale_hub]:
    services, systems, twins = copy_with_hub()
    change(systems, twins)
    report = run(change.__name__, services, list(systems.values()), list(twins.values()), max_seconds=10)
    assert "0 ready, 0 late, 1000 blocked" in report and "\n1. " in report and "\n2. " not in report
