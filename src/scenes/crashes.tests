// What becomes of writes after a kill, a power loss or a failing disk.

import server/scenarios {
  becomes_true, check_all_or_nothing, power_loss, run_command, start_command,
}
import tasks
import /src/main {
  answered_rounds, burst, failed, journaling_buffer, printed, put_numbered, reads, round_of_puts,
  with_deep_store, with_machine, with_store,
}

// A simulation may hand over the first 200 bytes one at a time. If those are empty lines, each
// round is still one group.
const empty_lines = "\n".repeat(200)

// The quota and the work of each write, as its answer would give them.
fn reported_answers() -> List<Text> {
  rows = run_command("report db").stdout.lines().filter(line => line.contains("  ok"))
  rows.map(row => "ok (quota {row.words().list()[2]}, work {row.words().list()[3]})")
}

// A report and a writer each recover the journal's writes, and have to agree with the scan.
fn expect_recovery_agrees(scanned: Str, writes: Int) {
  expect run_command("report db --last 0").stdout.contains("accepted: {writes} writes")
  expect run_command("put db zz after").exit_code == 0
  expect run_command("scan db").stdout == "{scanned}zz after\n"
}

fn expect_rounds_kept(answered: Int) {
  power_loss()
  kept = run_command("scan db").stdout
  expect kept.count("round-{1 + answered}") == 12 or kept.count("round-{2 + answered}") == 12

  writes = if kept.contains("round-{1 + answered}") {
    24 + 12 * answered
  } else {
    36 + 12 * answered
  }

  expect_recovery_agrees(kept, writes)
}

// The store has the answered rounds, and then just the first so many writes of the next.
fn expect_no_gaps(answered: Int) {
  power_loss()
  kept = run_command("scan db").stdout
  count = kept.count("round-{2 + answered}")
  puts = round_of_puts(2 + answered).lines()[..count] + round_of_puts(1 + answered).lines()[count..]
  expect kept.lines().map(pair => "put {pair}") == puts.map(line => "{line}").sorted()

  expect_recovery_agrees(kept, writes: 24 + 12 * answered + count)
}

test "whatever fails, a store is created whole or not at all" with scenarios {
  with_machine(() => check_all_or_nothing("init db", reads: ["scan db"]))
}

test "whatever fails, a write that ends a merge is all or nothing" with scenarios {
  with_store(() => {
    for n in 0..3 { _ = put_numbered(n) }
    check_all_or_nothing("put db 00 a-different-value!", reads: reads)
  })
}

test "whatever fails, an answered write is kept, and the merges go on afterwards" with scenarios {
  with_deep_store(() => {
    answer = simulate(() => run_command("put db 03 during")).stdout
    expect run_command("put db 04 after").exit_code == 0
    power_loss()
    expect run_command("get db 04") == printed("after\n")
    survivor = run_command("get db 03").stdout
    expect survivor == "during\n" or (survivor == "round-1\n" and answer.is_empty())

    expect run_command("batch db", input: round_of_puts(2)).exit_code == 0
    expect run_command("scan db").stdout.count("round-2") == 12
  })
}

test "whatever fails, a group of writes and its merges are all or nothing" with scenarios {
  with_deep_store(() => {
    check_all_or_nothing(
      "batch db",
      input: "delete 05\n{round_of_puts(2)}delete 07\n",
      reads: reads,
    )
  })
}

test "answered groups survive a power loss, as one journal follows another" with scenarios {
  rounds = each(2, 11, 12, 25)
  gets = each(1, 100)
  with_deep_store(each(96, journaling_buffer), () => {
    expect answered_rounds(rounds, gets) == rounds
    expect_rounds_kept(rounds)
  })
}

test "whatever fails, a batch's answered groups are kept, and the rest are all or nothing"
    with scenarios {
  gets = each(1, 100)
  with_deep_store(
    each(96, journaling_buffer),
    () => expect_rounds_kept(simulate(() => answered_rounds(3, gets, empty_lines))),
  )
}

test "however a batch's input is split, a failure keeps its writes in order, with no gaps"
    with scenarios {
  gets = each(1, 100)
  with_deep_store(
    each(96, journaling_buffer),
    () => expect_no_gaps(simulate(() => answered_rounds(3, gets))),
  )
}

test "a round that arrives in pieces may be kept in part" with scenarios {
  faults = "short_reads(stdin, 1), error(Stdout.write_unbuffered, 1, failed(other))"
  with_deep_store(() => {
    expect_no_gaps(simulate(replay: faults, () => answered_rounds(3, 100)))
    expect run_command("scan db").stdout.count("round-2") == 1
  })
}

test "whatever fails, writes that are sent without waiting keep their answers" with scenarios {
  with_deep_store(journaling_buffer, () => {
    earlier = reported_answers()
    groups = [round_of_puts(2), burst(3), round_of_puts(4), burst(5), round_of_puts(6)]
    pause = each(2ms, 25ms)
    printed = simulate(() => {
      process = start_command("batch db")
      for group in groups {
        process.type_text(group)
        _ = tasks.sleep(pause)
      }

      _ = becomes_true(60s, () => process.stdout().count("\n") == 216)
      process.stdout()
    })

    power_loss()
    answers = printed.lines().first_items(printed.count("\n")).map(line => "{line}")
    reported = reported_answers()
    expect reported.first_items(earlier.size + answers.size) == earlier + answers

    // The store has just the writes that the report lists.
    sent = round_of_puts(0) + round_of_puts(1) + groups.join("")
    _ = run_command("init unbroken")
    _ = run_command("batch unbroken", input: sent.lines()[..reported.size].join("\n") + "\n")
    expect run_command("scan db") == run_command("scan unbroken")
  })
}
