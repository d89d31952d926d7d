#!/usr/bin/env python3
"""Gives a store's name to another, while the built program has it open or is waiting for it."""
import os
import shutil
import tempfile
import time
from pathlib import Path

from helpers import ask, paced, run, start


def contents(folder):
    return {file.name: file.read_bytes() for file in Path(folder).iterdir()}


def rename():
    os.rename("a", "a.old")
    os.rename("b", "a")
    return "a.old", "a"


def switch_link():
    os.symlink("b", "next")
    os.rename("next", "current")
    return "a", "b"


def remove():
    shutil.rmtree("a")
    os.rename("b", "a")
    return None, "a"


def the_other_store_is_untouched(name, replace):
    os.chdir(tempfile.mkdtemp(dir=top))
    paced("init", "a")
    paced("init", "b")
    paced("batch", "b", lines=[f"put {n:016} {0:0100}" for n in range(1, 30_001)])
    os.symlink("a", "current")
    before = contents("b")

    batch = start("batch", name)
    assert ask(batch, "get k") == "missing"

    # A writer makes the turnstile once it has found the store in use.
    waiting = start("put", name, "w", "1")
    while not os.path.exists("a/.turnstile"):
        assert waiting.poll() is None
        time.sleep(0.01)
    time.sleep(0.1)

    opened, other = replace()
    answers = batch.communicate("put k v\n")[0] + waiting.communicate()[0]
    assert contents(other) == before
    if opened:
        assert (batch.returncode, waiting.returncode, answers) == (0, 0, "ok (quota 0, work 0)\n" * 2)
        assert run("scan", opened).stdout == "k v\nw 1\n"
    else:
        assert (batch.returncode, waiting.returncode, answers) == (4, 4, "")


top = os.getcwd()
the_other_store_is_untouched("a", rename)
the_other_store_is_untouched("current", switch_link)
the_other_store_is_untouched("a", remove)
