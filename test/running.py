"""Writes inventories, and runs the built program, $PROGRAM, on them."""
import json
import os
import subprocess
import time

CAUTION = "so a better pairing may exist."
WIRING = "The wiring to"


def service(name, depends_on, tier=1):
    return {"name": name, "tier": tier, "depends_on": depends_on}


def system(name, role, **rest):
    return {"name": name, "role": role, "version": "1", **rest}


def server(name, role, **rest):
    return system(name, role, **{"start_time": "1m", **rest})


def run(title, services, systems, servers, *options, max_seconds=120):
    with open("production.json", "w") as file:
        json.dump({"addresses": ["10.1.0.0/16"], "services": services, "systems": systems}, file)
    with open("standby.json", "w") as file:
        json.dump({"systems": servers}, file)
    began = time.time()
    command = [os.environ["PROGRAM"], "production.json", "standby.json", *options]
    result = subprocess.run(command, capture_output=True, text=True, timeout=max_seconds)
    print(f"{title}: {time.time() - began:.1f} s")
    # A development build says so when it skips a library's slow precondition.
    errors = [line for line in result.stderr.splitlines() if not line.startswith("note: Testing a `require`")]
    assert errors == [], errors
    can_cope = result.stdout.startswith("The standby site could cope.")
    is_every_service_ready = can_cope and "Left out by --tier" not in result.stdout
    assert not (is_every_service_ready and CAUTION in result.stdout)
    is_miswired = "STILL POINTS" in result.stdout or WIRING in result.stdout
    assert result.returncode == (0 if can_cope and not is_miswired else 1)
    return result.stdout
