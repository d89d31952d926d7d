#!/usr/bin/env python3
"""Gives the built program steady loads, which nothing that came before them may stall.

A batch that refuses a write exits with 3, which fails the test.
"""
import hashlib

from helpers import paced, run, work_of


def load(first, last, value_size=100):
    return (f"put {n:016} {'0' * value_size}" for n in range(first, last + 1))


def after_an_unfinished_sweep():
    paced("init", "swept")
    paced("batch", "swept", lines=load(1, 500_000))
    paced("merge", "swept", "--all")
    paced("batch", "swept", lines=load(500_001, 500_010))
    assert paced("merge", "swept", "--all", "--steps", "4")[0].startswith("more")
    assert max(map(work_of, paced("batch", "swept", lines=load(500_011, 1_500_000)))) <= 2 * 2_560


def after_a_large_entry(size, cap, puts):
    store = f"large-{size}"
    paced("init", store)
    paced("batch", store, lines=[f"put 0 {'0' * size}", f"cap {cap}"])
    answers = paced("batch", store, lines=puts)

    # It's taken by about five merges at each of four levels.
    assert not any(f"quota {cap}," in answer for answer in answers)
    assert sum(work_of(answer) > cap / 2 for answer in answers) <= 20


def with_neither():
    """The digest is of the answers of the release before margins and working ahead."""
    paced("init", "plain")
    puts = (f"put {n * 7919 % 200_003:06} {'0' * (n % 200)}" for n in range(400_000))
    answers = run("batch", "plain", lines=puts).stdout
    assert hashlib.md5(answers.encode()).hexdigest() == "f508160626573abe0dafb98ce823cf0e"


with_neither()
after_an_unfinished_sweep()
after_a_large_entry(8_000, 8_013, load(1, 1_000_000))
after_a_large_entry(260_000, 262_144, load(1, 60_000, value_size=4_000))
