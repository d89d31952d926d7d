// Changing the cap.

import server/scenarios {
  CommandResult, becomes_true, check_all_or_nothing, power_loss, run_command, start_command,
}
import tasks
import /src/main {
  answers_of, answers_one_by_one, below_entry, disk_changes, failed, journaling_buffer, printed,
  put_numbered, reported_cap, requests_of, run_up_debt, with_deep_store, with_machine, with_store,
}

const under_a_low_cap: List<(Text, Text)> = [
  ("put m mmm", "ok (quota 0, work 0)"),
  ("put c ccc", "ok (quota 0, work 0)"),
  ("put x xxx", "ok (quota 0, work 0)"),
  ("put a aaa", "ok (quota 0, work 0)"),
  ("put q qqq", "ok (quota 16, work 16)"),
  ("put h hhh", "ok (quota 16, work 16)"),
  ("put t ttt", "ok (quota 16, work 16)"),
  ("put f fff", "ok (quota 16, work 16)"),
  ("put k kkk", "ok (quota 24, work 16)"),
  ("put b bbb", "ok (quota 24, work 16)"),
  ("put r rrr", "ok (quota 24, work 16)"),
  ("put d ddd", "ok (quota 24, work 16)"),
  ("put w www", "ok (quota 24, work 16)"),
  ("put e eee", "ok (quota 24, work 16)"),
  ("put n nnn", "ok (quota 24, work 16)"),
  ("put j jjj", "ok (quota 24, work 16)"),
  ("put s sss", "ok (quota 24, work 16)"),
  ("put g ggg", "ok (quota 24, work 16)"),
  ("put p ppp", "refused: level 1 is full (quota 24, work 16)"),
  ("put long 0123456789", "refused: over 24 bytes (quota 0, work 0)"),
]

const under_changing_caps: List<(Text, Text)> = [
  ("put p ppp", "ok (quota 100, work 96)"),
  ("put long 0123456789", "ok (quota 100, work 96)"),
  ("merge all", "more (work 90, debt 176)"),
  ("cap 30", "cap 30 (was 100)"),
  ("merge", "more (work 16, debt 160)"),
  ("put wide 0123456789abcde", "refused: over 30 bytes (quota 0, work 0)"),
  ("get long", "found 0123456789"),
  ("cap 30", "cap 30 (was 30)"),
  ("delete a", "ok (quota 30, work 16)"),
  ("cap 64", "cap 64 (was 30)"),
  ("merge", "more (work 64, debt 240)"),
]

test "cap takes the range that init does, and any other changes nothing" with scenarios {
  with_store(() => {
    before = disk_changes()
    for cap in ["15", "1073741825", "-1"] {
      expect run_command("cap db {cap}") == failed(2, "N must be 16 to 1073741824 (see --help)")
    }

    for cap in ["1.5", "many"] {
      expect run_command("cap db {cap}") == failed(2, "N has to be an integer (see --help)")
    }

    expect disk_changes() == before
    expect run_command("cap db 32") == printed("cap 32 (was 32)\n")
    expect run_command("cap db 16") == printed("cap 16 (was 32)\n")
    expect run_command("cap db 1073741824") == printed("cap 1073741824 (was 16)\n")
    expect run_command("cap elsewhere 32") == failed(4, "there's no store in that folder")
  })
}

test "a cap below an entry is refused, until a merge has dropped that entry" with scenarios {
  with_store(() => {
    run_up_debt()
    _ = run_command("batch db", input: "merge\nmerge\ndelete 00\nput 01 short\n")
    before = disk_changes()
    expect run_command("cap db 31") == failed(2, below_entry(32))
    expect disk_changes() == before

    _ = run_command("merge db --all")
    expect run_command("cap db 18") == failed(2, below_entry(19))
    expect run_command("cap db 19") == printed("cap 19 (was 32)\n")
  })
}

test "in a batch, a cap below an entry is a bad line, and what came before it is kept"
    with scenarios {
  with_store(() => {
    expect run_command("batch db", input: "cap 20\nput a 1234567\ncap 19\nput b 2\n")
      == CommandResult {
        ..failed(2, "line 3: {below_entry(20)}"),
        stdout: "cap 20 (was 32)\nok (quota 0, work 0)\n",
      }

    power_loss()
    expect run_command("batch db", input: "get b\nput a 1\ncap 16\n")
      == printed("missing\nok (quota 0, work 0)\ncap 16 (was 20)\n")
  })
}

test "setting the cap changes only the report's first line" with scenarios {
  with_store(() => {
    for n in 0..10 { _ = put_numbered(n) }
    _ = run_command("put db k {"x".repeat(20)}")
    _ = run_command("merge db --all --steps 1")
    before = run_command("report db").stdout
    expect run_command("cap db 100") == printed("cap 100 (was 32)\n")
    power_loss()
    expect run_command("report db") == printed(before.replace("cap 32,", "cap 100,"))
  })
}

test "later writes and steps go by the new cap, and earlier rows stay as they were" with scenarios {
  with_machine(() => {
    expect run_command("init db --cap 24 --buffer 128 --growth 2") == CommandResult {}
    expect run_command("batch db", input: requests_of(under_a_low_cap))
      == CommandResult { exit_code: 2, stdout: answers_of(under_a_low_cap) }
    expect run_command("cap db 100") == printed("cap 100 (was 24)\n")
    expect run_command("batch db", input: requests_of(under_changing_caps))
      == CommandResult { exit_code: 2, stdout: answers_of(under_changing_caps) }
    expect run_command("cap db 15") == failed(2, "N must be 16 to 1073741824 (see --help)")
    expect run_command("batch db", input: "cap 40\ncap 1073741825\ncap 50\n") == CommandResult {
      ..failed(2, "line 2: the cap has to be an integer from 16 to 1073741824"),
      stdout: "cap 40 (was 64)\n",
    }

    report = """
      cap 40, buffer 128, growth 2

      level  capacity  size  headroom  debt  boundary
          0       128    29        99    48  p
          1       256   138        89    16  q
          2       512   176       169   176  -
          3      1024     0       681     0  -

      debt: 240 bytes
      accepted: 21 writes, 343 bytes
      refused: 3 writes
      merge work: 448 bytes, at most 96 in one write
      idle work: 170 bytes

        write    size   quota    work  outcome
           19      16      24      16  refused: level 1 is full (merged 16 for level 0)
           20      26       0       0  refused: over 24 bytes
           21      16     100      96  ok (merged 48 for level 1, 48 for level 0)
           22      26     100      96  ok (merged 32 for level 0, 64 for level 1)
           23      31       0       0  refused: over 30 bytes
           24      13      30      16  ok (merged 16 for level 1)

      """
    expect run_command("report db --last 6") == printed(report)
    expect run_command("merge db") == printed("done (work 901, debt 0)\n")
  })
}

test "whatever fails, a change of cap is all or nothing" with scenarios {
  with_deep_store(() => {
    check_all_or_nothing("cap db 21", reads: ["scan db", "report db"])
  })
}

test "whatever fails, an answered cap is kept, and no later write is kept without it"
    with scenarios {
  with_deep_store(journaling_buffer, () => {
    lines: List<Text> = [
      "put a 1",
      "cap 30",
      "put b 2",
      "cap 50",
      "put c {"x".repeat(37)}",
      "put d 4",
    ]
    earlier = run_command("scan db").stdout
    answers = simulate(() => answers_one_by_one(lines))
    power_loss()

    // The store as it is after each line.
    var states: List<(Int, Text)> = [(400, copy earlier)]
    for line in lines {
      var (cap, pairs) = copy states[states.size - 1]
      if line.strip_prefix("put ") is some(pair) { pairs.add("{pair}\n") }
      if line.strip_prefix("cap ")?.to_int() is some(number) { cap = number }
      states.push((cap, pairs))
    }

    expect states[answers.size..].first_items(2)
      .has((reported_cap(), run_command("scan db").stdout))
    expect run_command("merge db --all").stdout.starts_with("done")
  })
}

test "whatever fails, a write that's sent with its cap isn't kept without it" with scenarios {
  with_deep_store(journaling_buffer, () => {
    _ = run_command("cap db 30")
    pause = each(2ms, 25ms)
    answers = simulate(() => {
      process = start_command("batch db")
      for group in ["put a 1\n", "cap 50\n", "put b {"x".repeat(37)}\n", "put c 3\n"] {
        process.type_text(group)
        _ = tasks.sleep(pause)
      }

      _ = becomes_true(60s, () => process.stdout().count("\n") == 4)
      process.stdout()
    })

    power_loss()
    (cap, has_large) = (reported_cap(), run_command("get db b").exit_code == 0)
    expect cap == 50 or (cap == 30 and not has_large and not answers.contains("cap"))
    expect has_large or answers.count("\n") < 3
  })
}
