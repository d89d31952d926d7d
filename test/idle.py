#!/usr/bin/env python3
"""Has the built program merge without writing, at the default settings and a realistic size."""
import os
import re
import subprocess

PROGRAM = os.environ["PROGRAM"]
DEFAULT_CAP = 262_144


def paced(*arguments, lines=(), exit_code=0):
    text = "".join(line + "\n" for line in lines)
    result = subprocess.run([PROGRAM, *arguments], input=text, capture_output=True, text=True)
    assert result.returncode == exit_code, (arguments, result.returncode, result.stderr)
    return result.stdout.splitlines()


def start(*arguments):
    pipes = {"stdin": subprocess.PIPE, "stdout": subprocess.PIPE, "text": True}
    return subprocess.Popen([PROGRAM, *arguments], **pipes)


def ask(batch, request):
    batch.stdin.write(request + "\n")
    batch.stdin.flush()
    return batch.stdout.readline().rstrip("\n")


def work_of(answer):
    return int(re.fullmatch(r"(more|done) \(work (\d+), debt \d+\)", answer)[2])


def pauses_make_room_for_the_next_burst():
    paced("init", "bursts")
    batch = start("batch", "bursts")
    for burst in range(100):
        for n in range(7 * burst, 7 * burst + 7):
            assert ask(batch, f"put {n * 7919 % 10_000:04} {n:.<65536}").startswith("ok")
        while (answer := ask(batch, "merge")).startswith("more"):
            assert 0 < work_of(answer) <= DEFAULT_CAP
    batch.stdin.close()
    assert batch.wait() == 0


pauses_make_room_for_the_next_burst()
