#!/usr/bin/env python3
"""Times $PROGRAM on puts, gets, a scan and a report, for README.md's table of speeds.

Run it in an empty folder.

Each line ends with a digest of what was printed, so two builds can be compared. The inputs are kept
for the next run.
"""
import hashlib
import os
import random
import shutil
import subprocess
import sys
import time
from pathlib import Path

sys.path.insert(0, str(Path(__file__).resolve().parents[1] / "test"))
from helpers import PROGRAM, paced, start


def make_inputs():
    rng = random.Random(1)
    pool = bytes(rng.choices(b"abcdefghijklmnopqrstuvwxyz0123456789", k=1 << 16))

    def key():
        return b"key%013d" % rng.randrange(3_000_000)

    def put():
        at = rng.randrange(60_000)
        return b"put %s %s\n" % (key(), pool[at : at + rng.randint(50, 150)])

    def mixed():
        kind = rng.randrange(100)
        return b"get %s\n" % key() if kind < 50 else put() if kind < 95 else b"delete %s\n" % key()

    for name, request, count in [("load", put, 2_000_000), ("mix", mixed, 1_000_000), ("one", mixed, 20_000)]:
        with open(name, "wb") as file:
            file.writelines(request() for _ in range(count))


def timed(name, command, source=os.devnull):
    with open(source) as requests, open("out", "w+b") as out:
        began = time.perf_counter()
        subprocess.run([PROGRAM, command, "db"], stdin=requests, stdout=out, check=True)
        seconds = time.perf_counter() - began
        out.seek(0)
        print(f"{name:7}{seconds:7.2f} s  {hashlib.md5(out.read()).hexdigest()[:8]}")
    os.remove("out")


def one_at_a_time():
    with open("one", "rb") as file:
        requests = file.readlines()
    waits, answers, began = [], [], time.perf_counter()
    with start("batch", "db", text=False, bufsize=0) as batch:
        for request in requests:
            sent = time.perf_counter()
            batch.stdin.write(request)
            answers.append(batch.stdout.read(4096))
            waits.append(1000 * (time.perf_counter() - sent))
    assert batch.returncode == 0
    waits.sort()
    print(
        f"one    {time.perf_counter() - began:7.2f} s  {hashlib.md5(b''.join(answers)).hexdigest()[:8]}"
        f"  99%: {waits[-200]:.2f} ms, longest: {waits[-1]:.2f} ms"
    )


def in_rounds(count=300, size=1000):
    with open("load", "rb") as file:
        rounds = [b"".join(file.readline() for _ in range(size)) for _ in range(count)]
    answers, began = [], time.perf_counter()
    with start("batch", "db", text=False) as batch:
        for requests in rounds:
            batch.stdin.write(requests)
            batch.stdin.flush()
            answers += [batch.stdout.readline() for _ in range(size)]
    assert batch.returncode == 0
    print(f"rounds {time.perf_counter() - began:7.2f} s  {hashlib.md5(b''.join(answers)).hexdigest()[:8]}")


if not os.path.exists("one"):
    make_inputs()
shutil.rmtree("db", ignore_errors=True)
paced("init", "db")
os.sync()
timed("load", "batch", "load")
timed("mix", "batch", "mix")
one_at_a_time()
timed("scan", "scan")
timed("report", "report")
in_rounds()
