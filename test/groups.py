#!/usr/bin/env python3
"""Runs the built program, $PROGRAM, on large sites where many systems may be split."""
import itertools
import random

from running import run, server, service, system


def farm_with_groups(count, rng):
    """Virtual machines of one role and many sizes, some of which may be split. Few have a service."""
    systems = []
    for n in range(count):
        cpus = rng.choice([2, 4, 8, 16, 32])
        capacity = {"cpus": cpus, "memory": cpus * rng.choice([2, 4, 8]), "disk": 10 * rng.randint(5, 200)}
        systems.append(system(f"p{n}", "app", capacity=capacity, max_servers=rng.choice([1, 1, 1, 2, 4])))
    services = [service(f"v{n}", [f"p{rng.randrange(count)}" for _ in range(2)], rng.randint(1, 4))
                for n in range(count // 2)]
    return services, systems


def exact_copy_with_groups():
    rng = random.Random(1)
    services, systems = farm_with_groups(500, rng)
    servers = [server(f"dr-{each['name']}", "app", capacity=each["capacity"], start_time=f"{rng.randint(5, 60)}m")
               for each in systems]
    rng.shuffle(servers)
    report = run("copy with groups", services, systems, servers, max_seconds=30)
    assert report.startswith("The standby site could cope.") and "GAPS" not in report


def drifted_copies_with_groups():
    """However the servers have drifted, and however many roles there are, it takes seconds."""
    for drift, roles in itertools.product(["resized", "split", "split, with some lost"], [1, 10]):
        rng, servers = random.Random(roles), []
        services, systems = farm_with_groups(800, rng)
        for n, each in enumerate(systems):
            each["role"] = f"r{n % roles}"
            pieces = 1 if drift == "resized" else each["max_servers"]
            whole = (rng.choice(systems) if drift == "resized" else each)["capacity"]
            capacity = {resource: -(-amount // pieces) for resource, amount in whole.items()}
            servers += [server(f"s{n}-{piece}", each["role"], capacity=capacity, start_time=f"{rng.randint(5, 60)}m")
                        for piece in range(pieces) if "lost" not in drift or rng.random() < 0.95]
        rng.shuffle(servers)
        report = run(f"{drift}, in {roles} roles", services, systems, servers, max_seconds=30)
        ready = int(report.splitlines()[1].split()[3])
        assert ready >= 0.8 * len(services), ready  # So giving up at once doesn't pass.


exact_copy_with_groups()
drifted_copies_with_groups()
