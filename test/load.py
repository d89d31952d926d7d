#!/usr/bin/env python3
"""Loads the built program at a realistic size, and compares it with a plain dictionary."""
import contextlib
import itertools
import os
import random
import re
import threading
import time

from helpers import DEFAULT_BUFFER, DEFAULT_CAP, WRITE, ask, ask_all, kill, paced, start, work_of


def random_requests(count, key_count):
    rng = random.Random(1)
    for number in range(count):
        key = f"key{rng.randrange(key_count):07}"
        verb = rng.choices(["put", "delete", "get"], [8, 1, 1])[0]
        yield f"put {key} {number:.<{rng.randrange(200)}}" if verb == "put" else f"{verb} {key}"


def check_batch(store, requests, exit_code=0):
    """Checks every answer and the final contents, and returns the work of each write."""
    model, works = {}, []
    answers = paced("batch", store, lines=requests, exit_code=exit_code)
    assert len(answers) == len(requests)
    for request, answer in zip(requests, answers):
        verb, key, *value = request.split(" ", 2)
        if verb == "get":
            assert answer == (f"found {model[key]}" if key in model else "missing"), request
            continue

        works.append(work_of(answer, WRITE))
        if answer.startswith("ok") and verb == "put":
            model[key] = value[0]
        elif answer.startswith("ok"):
            model.pop(key, None)

    assert paced("scan", store) == [f"{key} {value}" for key, value in sorted(model.items())]
    assert [int(row.split()[3]) for row in paced("report", store)[-len(works):]] == works
    return works


def steady_load_is_paced_evenly():
    paced("init", "steady")
    works = check_batch("steady", list(random_requests(300_000, 200_000)))
    assert max(works) < DEFAULT_CAP / 40, max(works)


def overload_is_refused_and_stays_under_the_cap():
    paced("init", "overloaded", "--cap", "400", "--buffer", "65536")
    works = check_batch("overloaded", list(random_requests(60_000, 200_000)), exit_code=3)
    assert max(works) <= 400


def the_largest_writes_get_through():
    paced("init", "large")
    size = DEFAULT_CAP - 12
    requests = [f"put {n * 7 % 40:03} {'v' * (size - 3)}" for n in range(60)]
    requests += [f"put {n:03}{'k' * (size - 3)} " for n in range(60)]
    assert max(check_batch("large", requests, exit_code=3)) == DEFAULT_CAP
    assert paced("batch", "large", lines=[f"put k {'v' * size}"], exit_code=2) == [
        f"refused: over {DEFAULT_CAP} bytes (quota 0, work 0)"
    ]


def a_kill_loses_no_answered_write():
    paced("init", "killed", "--buffer", "65536")

    # On a slow disk, one commit may save all of a batch's input, so each has 100,000 of its own.
    pairs = [f"{n * 7919 % 400_000:06} {n:.<50}" for n in range(400_000)]
    saved = 0
    for answers_wanted in [1, 5_000, 12_000, 20_000]:
        with open("input", "w") as file:
            file.writelines(f"put {pair}\n" for pair in pairs[saved : saved + 100_000])
        with open("input") as file:
            process = start("batch", "killed", stdin=file)
        answers = [process.stdout.readline() for _ in range(answers_wanted)]
        process.kill()
        answers += process.communicate()[0].splitlines()

        found = paced("scan", "killed")
        assert len(found) >= saved + len(answers)
        assert found == sorted(pairs[: len(found)])
        saved = len(found)


def charges(store):
    """The report, from its totals of writes on."""
    return list(itertools.dropwhile(lambda line: not line.startswith("accepted"), paced("report", store)))


def a_kill_between_lone_requests_loses_none():
    paced("init", "lone", "--buffer", "2048")
    process = start("batch", "lone")
    requests = list(random_requests(1_500, 300))
    answers = [ask(process, request) for request in requests]
    kill(process)

    paced("init", "unbroken", "--buffer", "2048")
    assert paced("batch", "unbroken", lines=requests) == answers
    assert paced("scan", "lone") == paced("scan", "unbroken")
    assert charges("lone") == charges("unbroken")

    # Merging that wasn't sealed is owed again, so only the charges may differ from here on.
    again = [paced("batch", store, lines=requests) for store in ["lone", "unbroken"]]
    lone, unbroken = ([answer.split(" (quota")[0] for answer in answers] for answers in again)
    assert lone == unbroken


def bytes_written():
    """By this process, and by the children that it has waited for."""
    with open("/proc/self/io") as counts:
        return int(re.search(r"wchar: (\d+)", counts.read())[1])


def the_first_put_after_a_kill_keeps_the_cap():
    rng = random.Random(1)
    puts = [f"put {rng.getrandbits(64):016x} {n:.<100}" for n in range(400_000)]
    paced("init", "restarted")
    process = start("batch", "restarted")

    # The last few are sent apart, so that they're only in a journal.
    answers = ask_all(process, puts[:199_200]) + ask_all(process, puts[199_200:200_000])
    kill(process)

    before = bytes_written()
    answers += paced("put", "restarted", "a", "1")
    written = bytes_written() - before
    assert written < DEFAULT_CAP + DEFAULT_BUFFER, written

    answers += paced("batch", "restarted", lines=puts[200_000:])
    rows = [row.split() for row in paced("report", "restarted")[-len(answers):]]
    assert answers == [f"ok (quota {row[2]}, work {row[3]})" for row in rows]
    assert paced("scan", "restarted") == sorted([put[4:] for put in puts] + ["a 1"])


def history_bytes(store):
    sizes = []
    for name in os.listdir(store):
        with contextlib.suppress(FileNotFoundError):
            sizes.append(os.path.getsize(f"{store}/{name}") if name.endswith("history") else 0)
    return sum(sizes)


def the_record_of_charges_stays_small(length):
    """Each of these charges takes 9 bytes at the most."""
    store = f"remembers-{length}"
    paced("init", store, "--history", str(length))
    process = start("batch", store)
    answers = []
    for _ in range(12):
        answers += ask_all(process, [f"put {n % 100} v" for n in range(50_000)])
        assert history_bytes(store) <= 2 * length * 9 + 1_000_000
    kill(process)

    report = charges(store)
    assert report[0].startswith("accepted: 600,000 writes")
    listed = [(int(row[0]), f"ok (quota {row[2]}, work {row[3]})") for row in map(str.split, report[5:])]
    assert listed == list(enumerate(answers, 1))[len(answers) - length :]


def groups_of_large_answers_keep_their_order():
    """The gets fill several groups, behind writes that have to wait for a commit."""
    paced("init", "wide")
    requests = []
    for n in range(8):
        requests += [f"put k {n:.<200000}"] + ["get k"] * 50
    answers = paced("batch", "wide", lines=requests)
    assert [answer[:7] for answer in answers] == [a for n in range(8) for a in ["ok (quo"] + [f"found {n}"] * 50]


def answers_that_are_read_late_keep_their_journal():
    """The groups queue up behind a full pipe, while commits that would remove a journal come due."""
    paced("init", "late", "--buffer", "2048")
    process = start("batch", "late", text=False, bufsize=0)
    values = [f"{n:.<400}" for n in range(100)]

    def send():
        with process.stdin:
            for value in values:
                process.stdin.write(f"put k {value}\nget k\n".encode() * 9)
                time.sleep(0.005)

    sender = threading.Thread(target=send)
    sender.start()
    sender.join(timeout=2)
    answers = process.stdout.read().decode().splitlines()
    assert process.wait() == 0
    assert answers[1::2] == [f"found {value}" for value in values for _ in range(9)]


steady_load_is_paced_evenly()
overload_is_refused_and_stays_under_the_cap()
the_largest_writes_get_through()
a_kill_loses_no_answered_write()
a_kill_between_lone_requests_loses_none()
the_first_put_after_a_kill_keeps_the_cap()
for length in [0, 1_000, 100_000]:
    the_record_of_charges_stays_small(length)
groups_of_large_answers_keep_their_order()
answers_that_are_read_late_keep_their_journal()
