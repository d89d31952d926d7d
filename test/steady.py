#!/usr/bin/env python3
"""Gives the built program steady loads, which nothing that came before them may stall."""
import hashlib
import os
import re
import subprocess

PROGRAM = os.environ["PROGRAM"]


def paced(*arguments, lines=()):
    """Fails if a write is refused."""
    result = subprocess.run([PROGRAM, *arguments], input="".join(lines), capture_output=True, text=True)
    assert result.returncode == 0, (arguments, result.stdout.count("refused"), result.stderr)
    return result.stdout


def load(first, last, value_size=100):
    return (f"put {n:016} {'0' * value_size}\n" for n in range(first, last + 1))


def works(answers):
    return [int(work) for work in re.findall(r"work (\d+)", answers)]


def after_an_unfinished_sweep():
    paced("init", "swept")
    paced("batch", "swept", lines=load(1, 500_000))
    paced("merge", "swept", "--all")
    paced("batch", "swept", lines=load(500_001, 500_010))
    assert paced("merge", "swept", "--all", "--steps", "4").startswith("more")
    assert max(works(paced("batch", "swept", lines=load(500_011, 1_500_000)))) <= 2 * 2_560


def after_a_large_entry(size, cap, puts):
    store = f"large-{size}"
    paced("init", store)
    paced("batch", store, lines=[f"put 0 {'0' * size}\n", f"cap {cap}\n"])
    answers = paced("batch", store, lines=puts)

    # It's taken by about five merges at each of four levels.
    assert f"quota {cap}," not in answers
    assert sum(work > cap / 2 for work in works(answers)) <= 20


def with_neither():
    """The digest is of the answers of the release before margins and working ahead."""
    paced("init", "plain")
    puts = (f"put {n * 7919 % 200_003:06} {'0' * (n % 200)}\n" for n in range(400_000))
    answers = paced("batch", "plain", lines=puts)
    assert hashlib.md5(answers.encode()).hexdigest() == "f508160626573abe0dafb98ce823cf0e"


with_neither()
after_an_unfinished_sweep()
after_a_large_entry(8_000, 8_013, load(1, 1_000_000))
after_a_large_entry(260_000, 262_144, load(1, 60_000, value_size=4_000))
