#!/usr/bin/env python3
"""Times how long $PROGRAM's merge keeps other commands waiting, on a store of 1.1 GB.

Run it in an empty folder.
"""
import os
import shutil
import subprocess
import sys
import time
from concurrent.futures import ThreadPoolExecutor
from pathlib import Path

sys.path.insert(0, str(Path(__file__).resolve().parents[1] / "test"))
from helpers import DONE, idle_work, paced, start, work_of


def fill():
    paced("init", "full")
    with start("batch", "full", stdout=subprocess.DEVNULL, text=False) as batch:
        batch.stdin.writelines(b"put %08d %091d\n" % (n * 7919 % 10_000_019, n) for n in range(10_000_000))
    assert batch.returncode == 0


def start_sweep():
    shutil.rmtree("db", ignore_errors=True)
    shutil.copytree("full", "db")
    os.sync()
    return start("merge", "db", "--all", stderr=subprocess.PIPE)


def alone():
    sweep, began = start_sweep(), time.perf_counter()
    work = work_of(*sweep.communicate()[0].splitlines(), DONE)
    print(f"alone: {work:,} bytes of work in {time.perf_counter() - began:.2f} s")
    return work


def among(commands):
    """Each of the commands is run again and again, until the sweep is done."""
    sweep, waits = start_sweep(), []

    def repeat(command):
        while sweep.poll() is None:
            asked = time.perf_counter()
            paced(*command.split())
            waits.append(time.perf_counter() - asked)

    with ThreadPoolExecutor(len(commands)) as pool:
        list(pool.map(repeat, commands))
    assert work_of(*sweep.stdout.read().splitlines(), DONE) == idle_work("db") > 0
    print(f"among {len(commands)}: {len(waits)} commands, and the longest took {max(waits):.2f} s")
    assert max(waits) < 1


def kept_out(whole_work):
    sweep = start_sweep()
    time.sleep(0.2)
    batch = start("batch", "db")
    assert sweep.wait() == 4 and sweep.stdout.read() == "" and "in use" in sweep.stderr.read()
    batch.communicate()
    kept = idle_work("db")
    assert kept > 0 and kept + work_of(*paced("merge", "db"), DONE) == whole_work


fill()
whole_work = alone()
among(["get db 00000000"])
among(["put db k v"])
among(["get db 00000000", "put db k v"] * 3)
kept_out(whole_work)
