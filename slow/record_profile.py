#!/usr/bin/env python3
"""Gives $PROGRAM each kind of work that should be fast, for a build that counts its branches.

From the project's top, this records src/main.counts again:

    PROGRAM=$PWD/tmp/main stet build --profile -- slow/record_profile.py
"""
import os
import random
import sys
import tempfile
from pathlib import Path

sys.path.insert(0, str(Path(__file__).resolve().parents[1] / "test"))
from helpers import ask, paced, start

rng = random.Random(1)


def put(key):
    return f"put {key} {'v' * rng.randint(50, 150)}"


def mixed(key):
    kind = rng.randrange(100)
    return f"get {key}" if kind < 50 else put(key) if kind < 95 else f"delete {key}"


def ordinary_use(store, key_of):
    def requests(request, count):
        return (request(key_of(rng.randrange(3_000_000))) for _ in range(count))

    paced("init", store)
    paced("batch", store, lines=requests(put, 2_000_000))
    paced("batch", store, lines=requests(mixed, 1_000_000))
    with start("batch", store) as batch:
        for request in requests(mixed, 2_000):
            ask(batch, request)
    paced("scan", store)
    for _ in range(3):
        paced("report", store)
    paced("cap", store, "100", exit_code=2)
    paced("cap", store, "300000")
    paced("batch", store, lines=["merge all"] + ["merge"] * 200)
    paced("merge", store, "--steps", "200")


def held_back_by_the_cap():
    paced("init", "tight", "--cap", "400", "--buffer", "65536")
    paced("batch", "tight", lines=(put(rng.randrange(3_000_000)) for _ in range(100_000)), exit_code=3)


with tempfile.TemporaryDirectory() as folder:
    os.chdir(folder)
    ordinary_use("decimal", lambda n: f"key{n:013}")
    ordinary_use("hex", lambda n: f"{n * 0x9E3779B97F4A7C15 % 2**64:016x}")
    held_back_by_the_cap()
