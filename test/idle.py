#!/usr/bin/env python3
"""Has the built program merge without writing, at the default settings and a realistic size."""
import contextlib
import os
import re
import shutil
import signal
import subprocess
import time
from concurrent.futures import ThreadPoolExecutor

PROGRAM = os.environ["PROGRAM"]
DEFAULT_CAP = 262_144
KEYS = [f"{n * 7919 % 1_000_003:07}" for n in range(1_000_000)]


def paced(*arguments, lines=(), exit_code=0):
    text = "".join(line + "\n" for line in lines)
    result = subprocess.run([PROGRAM, *arguments], input=text, capture_output=True, text=True)
    assert result.returncode == exit_code, (arguments, result.returncode, result.stderr)
    return result.stdout.splitlines()


def start(*arguments):
    pipes = {"stdin": subprocess.PIPE, "stdout": subprocess.PIPE, "stderr": subprocess.PIPE}
    return subprocess.Popen([PROGRAM, *arguments], text=True, **pipes)


def ask(batch, request):
    batch.stdin.write(request + "\n")
    batch.stdin.flush()
    return batch.stdout.readline().rstrip("\n")


def work_of(answer):
    return int(re.fullmatch(r"(more|done) \(work (\d+), debt \d+\)", answer)[2])


def idle_work(store):
    found = re.search(r"idle work: (\d+)", "\n".join(paced("report", store, "--last", "0")))
    return int(found[1]) if found else 0


def fill(store, *settings):
    """With 111 MB."""
    paced("init", store, *settings)
    paced("batch", store, lines=[f"put {key} {key:.<92}" for key in KEYS])


def pauses_make_room_for_the_next_burst():
    paced("init", "bursts")
    batch = start("batch", "bursts")
    for burst in range(100):
        for n in range(7 * burst, 7 * burst + 7):
            assert ask(batch, f"put {n * 7919 % 10_000:04} {n:.<65536}").startswith("ok")
        while (answer := ask(batch, "merge")).startswith("more"):
            assert 0 < work_of(answer) <= DEFAULT_CAP
    batch.stdin.close()
    assert batch.wait() == 0


@contextlib.contextmanager
def slow_sweep(store):
    """The sweep is paused for most of the time, as it would be on a slower machine with more data."""
    shutil.copytree("full", store)
    merge = start("merge", store, "--all")

    def throttle():
        while merge.poll() is None:
            merge.send_signal(signal.SIGSTOP)
            time.sleep(0.02)
            merge.send_signal(signal.SIGCONT)
            time.sleep(0.002)

    with ThreadPoolExecutor() as pool:
        pool.submit(throttle)
        try:
            yield merge
        finally:
            merge.kill()
    shutil.rmtree(store)


def a_merge_takes_turns_with_other_commands():
    with slow_sweep("shared") as merge:
        while idle_work("shared") == 0:
            pass
        commands = [("put", "shared", f"new{n}", "v") for n in range(3)] + [("get", "shared", KEYS[0])] * 3
        with ThreadPoolExecutor(len(commands)) as pool:
            list(pool.map(lambda command: paced(*command), commands))
        assert merge.poll() is None

        answer = merge.stdout.read().rstrip()
        assert merge.wait() == 0 and answer == f"done (work {idle_work('shared')}, debt 0)"
        assert paced("scan", "shared", "--from", "new") == ["new0 v", "new1 v", "new2 v"]


def a_merge_that_is_kept_out_keeps_its_work():
    with slow_sweep("blocked") as merge:
        while (work := idle_work("blocked")) == 0:
            pass
        batch = start("batch", "blocked")
        assert merge.wait() == 4 and merge.stdout.read() == "" and "in use" in merge.stderr.read()
        batch.communicate()

        kept = idle_work("blocked")
        [answer] = paced("merge", "blocked")
        assert kept >= work and kept + work_of(answer) == whole_sweep


pauses_make_room_for_the_next_burst()
fill("full")
shutil.copytree("full", "unbroken")
whole_sweep = work_of(*paced("merge", "unbroken", "--all"))
a_merge_takes_turns_with_other_commands()
a_merge_that_is_kept_out_keeps_its_work()
