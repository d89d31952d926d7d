#!/usr/bin/env python3
"""Changes the built program's cap, at the default settings and a realistic size."""
import re

from helpers import DEFAULT_CAP, kill, paced, receive, run, send, start, work_of


def a_higher_cap_takes_a_bulk_load():
    keys = [f"{n * 7919 % 10_000:04}" for n in range(3_000)]
    puts = [f"put {key} {key:.<64000}" for key in keys]
    paced("init", "bulk")
    paced("batch", "bulk", lines=puts[:1_000], exit_code=3)
    assert paced("cap", "bulk", "1048576") == [f"cap 1048576 (was {DEFAULT_CAP})"]
    paced("merge", "bulk")
    assert DEFAULT_CAP < max(map(work_of, paced("batch", "bulk", lines=puts))) <= 1_048_576

    # It can come down as far as the entries' size, and the merges still get through them.
    refused = run("cap", "bulk", "64015", exit_code=2)
    assert refused.stdout == "" and "64016" in refused.stderr
    deletes = [f"delete {key}" for key in keys]
    first, *answers = paced("batch", "bulk", lines=["cap 64016", "merge all"] + ["merge"] * 20_000 + deletes)
    assert first == "cap 64016 (was 1048576)" and answers[20_000].startswith("done")
    assert max(map(work_of, answers)) == 64_016

    paced("merge", "bulk", "--all")
    assert paced("cap", "bulk", "16") == ["cap 16 (was 64016)"]


def a_kill_keeps_the_last_cap_and_every_row():
    paced("init", "killed")
    batch = start("batch", "killed")
    caps = [20 + n * 37 % 101 for n in range(300)]
    for n, (was, cap) in enumerate(zip([DEFAULT_CAP] + caps, caps)):
        send(batch, [f"put {n} v", f"cap {cap}", f"put k {'v' * 200}"])
        answers = [answer.split(" (quota")[0] for answer in receive(batch, 3)]
        assert answers == ["ok", f"cap {cap} (was {was})", f"refused: over {cap} bytes"]
    kill(batch)

    report = "\n".join(paced("report", "killed"))
    assert report.startswith(f"cap {caps[-1]},") and len(paced("scan", "killed")) == len(caps)
    assert re.findall(r"over (\d+)", report) == list(map(str, caps))


a_higher_cap_takes_a_bulk_load()
a_kill_keeps_the_last_cap_and_every_row()
