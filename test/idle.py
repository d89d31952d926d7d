#!/usr/bin/env python3
"""Has the built program merge without writing, at the default settings and a realistic size."""
import contextlib
import os
import random
import shutil

from helpers import DEFAULT_CAP, STEP, ask, idle_work, kill, paced, receive, send, start, work_of

MAX_UNSEALED_WORK = 64_000_000
KEYS = [f"{n * 7919 % 1_000_003:07}" for n in range(1_000_000)]


def fill(store):
    """With 111 MB."""
    paced("init", store)
    paced("batch", store, lines=[f"put {key} {key:.<92}" for key in KEYS])


def pauses_make_room_for_the_next_burst():
    paced("init", "bursts")
    batch = start("batch", "bursts")
    for burst in range(100):
        for n in range(7 * burst, 7 * burst + 7):
            assert ask(batch, f"put {n * 7919 % 10_000:04} {n:.<65536}").startswith("ok")
        while (answer := ask(batch, "merge")).startswith("more"):
            assert 0 < work_of(answer, STEP) <= DEFAULT_CAP
    batch.stdin.close()
    assert batch.wait() == 0


def folder_bytes(store):
    """Apart from the record of charges."""
    return sum(file.stat().st_size for file in os.scandir(store) if not file.name.endswith("history"))


def removed_but_open(process):
    paths = []
    for handle in os.scandir(f"/proc/{process.pid}/fd"):
        with contextlib.suppress(FileNotFoundError):
            paths.append(os.readlink(handle))
    return [path for path in paths if path.endswith((".table (deleted)", ".log (deleted)"))]


def a_sweep_gives_an_emptied_store_back():
    shutil.copytree("full", "emptied")
    paced("batch", "emptied", lines=[f"delete {key}" for key in KEYS])
    assert folder_bytes("emptied") > 50_000_000

    batch = start("batch", "emptied")
    answer = ask(batch, "merge all")
    while answer.startswith("more"):
        answer = ask(batch, "merge")
    assert removed_but_open(batch) == [] and folder_bytes("emptied") < 2_000_000
    assert ask(batch, f"get {KEYS[0]}") == "missing"
    batch.communicate()
    assert paced("scan", "emptied") == []


def a_kill_loses_little_of_a_sweep(steps):
    """The steps are sent all at once, so that the commits have trouble keeping up."""
    shutil.copytree("full", "killed")
    batch = start("batch", "killed")
    send(batch, ["merge all"] + ["merge"] * (steps - 1))
    works = [work_of(answer, STEP) for answer in receive(batch, steps)]
    kill(batch)

    kept = idle_work("killed")
    assert max(works) <= DEFAULT_CAP and sum(works) - kept <= MAX_UNSEALED_WORK + DEFAULT_CAP
    assert kept + work_of(*paced("merge", "killed"), STEP) == whole_sweep
    assert paced("scan", "killed") == paced("scan", "full")
    shutil.rmtree("killed")


def a_batch_carries_on_a_sweep_that_was_killed():
    rng = random.Random(1)
    puts = [f"put {rng.randrange(200_000):06} {n:.<960}" for n in range(200_000)]
    paced("init", "resumed")
    paced("batch", "resumed", lines=puts)
    pairs = paced("scan", "resumed")
    paced("merge", "resumed", "--all", "--steps", "1")

    batch = start("batch", "resumed")
    for _ in range(100):
        ask(batch, "merge")
    kill(batch)

    batch = start("batch", "resumed")
    for count in range(400):
        assert ask(batch, "merge").startswith(("more", "done")), count
    batch.communicate()
    assert batch.returncode == 0 and paced("scan", "resumed") == pairs


pauses_make_room_for_the_next_burst()
a_batch_carries_on_a_sweep_that_was_killed()
fill("full")
shutil.copytree("full", "unbroken")
whole_sweep = work_of(*paced("merge", "unbroken", "--all"), STEP)
shutil.rmtree("unbroken")
a_sweep_gives_an_emptied_store_back()
for steps in [1, 600]:
    a_kill_loses_little_of_a_sweep(steps)
