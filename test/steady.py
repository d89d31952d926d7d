#!/usr/bin/env python3
"""Gives the built program steady loads, which nothing that came before them may stall."""
import os
import re
import subprocess

PROGRAM = os.environ["PROGRAM"]


def paced(*arguments, lines=()):
    """Fails if a write is refused."""
    result = subprocess.run([PROGRAM, *arguments], input="".join(lines), capture_output=True, text=True)
    assert result.returncode == 0, (arguments, result.stdout.count("refused"), result.stderr)
    return result.stdout


def load(first, last):
    return (f"put {n:016} {0:0100}\n" for n in range(first, last + 1))


def works(answers):
    return [int(work) for work in re.findall(r"work (\d+)", answers)]


def after_an_unfinished_sweep():
    paced("init", "swept")
    paced("batch", "swept", lines=load(1, 500_000))
    paced("merge", "swept", "--all")
    paced("batch", "swept", lines=load(500_001, 500_010))
    assert paced("merge", "swept", "--all", "--steps", "4").startswith("more")
    assert max(works(paced("batch", "swept", lines=load(500_011, 1_500_000)))) <= 2 * 2_560


after_an_unfinished_sweep()
