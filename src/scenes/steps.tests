// Merging without writing: steps, sweeps, and the files that they clear up.

import server/scenarios {
  CommandResult, becomes_true, check_all_or_nothing, power_loss, read_file, read_file_bytes,
  remove_file, run_command, start_command, write_file,
}
import tasks
import /src/main {
  answers_of, answers_one_by_one, disk_changes, expect_batch, failed, journaling_buffer, names_in,
  not_a_request, printed, put_numbered, reported_idle_work, requests_of, run_up_debt,
  with_deep_store, with_long_sweep, with_machine, with_store, work_in,
}

// Requests, each with its answer.
const quiet_moments: List<(Text, Text)> = [
  ("merge", "done (work 0, debt 0)"),
  ("merge all", "done (work 0, debt 0)"),
  ("put a 111", "ok (quota 0, work 0)"),
  ("put b 222", "ok (quota 0, work 0)"),
  ("put c 333", "ok (quota 0, work 0)"),
  ("put d 444", "ok (quota 0, work 0)"),
  ("merge", "more (work 48, debt 16)"),
  ("get a", "found 111"),
  ("get d", "found 444"),
  ("put e 555", "ok (quota 4, work 16)"),
  ("merge", "done (work 0, debt 0)"),
  ("put f 666", "ok (quota 0, work 0)"),
  ("put g 777", "ok (quota 0, work 0)"),
  ("put h 888", "ok (quota 0, work 0)"),
  ("merge", "more (work 48, debt 80)"),
  ("merge", "more (work 48, debt 32)"),
  ("merge", "done (work 32, debt 0)"),
  ("merge", "done (work 0, debt 0)"),
  ("delete b", "ok (quota 0, work 0)"),
  ("put a 1", "ok (quota 0, work 0)"),
]

const overload_and_sweep: List<(Text, Text)> = [
  ("put i iiiiiiiiiiii", "ok (quota 0, work 0)"),
  ("put j jjjjjjjjjjjj", "ok (quota 0, work 0)"),
  ("put k kkkkkkkkkkkk", "ok (quota 0, work 0)"),
  ("put l llllllllllll", "ok (quota 48, work 46)"),
  ("put m mmmmmmmmmmmm", "ok (quota 48, work 48)"),
  ("put n nnnnnnnnnnnn", "ok (quota 48, work 41)"),
  ("put o oooooooooooo", "ok (quota 48, work 25)"),
  ("put p pppppppppppp", "ok (quota 25, work 25)"),
  ("delete c", "refused: level 0 is full (quota 48, work 46)"),
  ("merge all", "more (work 48, debt 216)"),
  ("merge", "more (work 41, debt 175)"),
  ("merge", "more (work 25, debt 150)"),
  ("merge", "more (work 25, debt 125)"),
  ("merge", "more (work 25, debt 310)"),
  ("delete c", "ok (quota 48, work 25)"),
  ("get c", "missing"),
]

// Kills a put just before its manifest replaces the last, and then merges.
fn expect_merge_clears_up_after_a_put() {
  before = names_in("db").sorted()
  expect simulate(replay: "crash(Disk.publish, 1)", () => run_command("put db k v")).stdout == ""
  expect names_in("db").size > before.size
  expect run_command(each("merge db", "batch db"), input: "merge\n")
    == printed("done (work 0, debt 0)\n")
  expect names_in("db").sorted() == before
}

// A file is needed if a scan or a report can't do without it, or if it's the turnstile.
fn needless_files() -> List<Text> {
  names_in("db").filter(name => {
    if name == ".turnstile" { return false }
    contents = read_file_bytes("db/{name}") else panic("it was just listed")
    remove_file("db/{name}")
    is_needless = ["scan db", "report db"].all(command => run_command(command).exit_code == 0)
    write_file("db/{name}", contents)
    is_needless
  })
}

table Past | input: Str {
  unused   | ""
  swept    | "put a 1\nput b 2\nput c 3\nmerge all\nmerge\n"
  merging  | "put a 1\nput b 2\nput c 3\nput d 4\nput e 5\nput f 6\n"
}

fn expect_put_kept_if(is_answered: Bool, earlier: Str) {
  found = run_command("scan db")
  expect found == printed("{earlier}k v\n") or (found == printed(earlier) and not is_answered)
}

test "a batch's steps are answered in turn, and the report totals them apart from the writes"
    with scenarios {
  with_store(() => {
    run_up_debt()
    expect run_command("batch db", input: "get 01\nmerge\nget 00\n")
      == printed("found value-of-number-01\nmore (work 32, debt 32)\nfound value-of-number-00\n")
    expect run_command("batch db", input: "merge\r\nmerge\n")
      == printed("done (work 32, debt 0)\ndone (work 0, debt 0)\n")
    totals = """
      accepted: 2 writes, 64 bytes
      refused: 0 writes
      merge work: 0 bytes, at most 0 in one write
      idle work: 64 bytes

        write    size   quota    work  outcome
            1      32       0       0  ok
            2      32       0       0  ok

      """
    expect run_command("report db").stdout.ends_with(totals)
  })
}

test "merge takes from one step to a billion" with scenarios {
  with_store(() => {
    run_up_debt()
    for count in ["0", "1000000001", "-1", "1.5", "many"] {
      result = run_command("merge db --steps {count}")
      expect result.exit_code == 2 and result.stdout == "" and result.stderr.contains("--steps")
    }

    expect run_command("merge db --steps 1") == printed("more (work 32, debt 32)\n")
    expect run_command("merge db --steps 1000000000") == printed("done (work 32, debt 0)\n")
    expect run_command("merge elsewhere") == failed(4, "there's no store in that folder")
  })
}

test "steps and sweeps carry on from one command to the next" with scenarios {
  with_machine(() => {
    expect run_command("init db --cap 48 --buffer 128") == CommandResult {}
    expect run_command("batch db", input: requests_of(quiet_moments))
      == printed(answers_of(quiet_moments))
    expect run_command("merge db --all --steps 2") == printed("more (work 91, debt 64)\n")
    expect run_command("merge db") == printed("done (work 64, debt 0)\n")
    expect run_command("batch db", input: "{requests_of(overload_and_sweep)}merge now\nmerge\n")
      == CommandResult {
        ..failed(2, "line 17: {not_a_request}"),
        stdout: answers_of(overload_and_sweep),
      }

    expect run_command("merge db --steps 1000") == printed("done (work 721, debt 0)\n")
    report = """
      cap 48, buffer 128, growth 4

      level  capacity  size  headroom  debt  boundary
          0       128     0       128     0  -
          1       512     0       512     0  -
          2      2048   294      1754     0  -

      debt: 0 bytes
      accepted: 19 writes, 368 bytes
      refused: 1 write
      merge work: 272 bytes, at most 48 in one write
      idle work: 1216 bytes

        write    size   quota    work  outcome
           20      13      48      25  ok (merged 25 for level 0)

      """
    expect run_command("report db --last 1") == printed(report)
  })
}

test "a sweep carries on through batches that read and write" with scenarios {
  with_machine(() => {
    expect run_command("init db --cap 40 --buffer 128 --growth 2") == CommandResult {}
    expect_batch([
      ("put m mmm", "ok (quota 0, work 0)"),
      ("put c ccc", "ok (quota 0, work 0)"),
      ("put x xxx", "ok (quota 0, work 0)"),
      ("put a aaa", "ok (quota 0, work 0)"),
      ("put q qqq", "ok (quota 16, work 16)"),
      ("put h hhh", "ok (quota 16, work 16)"),
      ("put t ttt", "ok (quota 16, work 16)"),
      ("put f fff", "ok (quota 16, work 16)"),
      ("put k kkk", "ok (quota 32, work 32)"),
      ("put b bbb", "ok (quota 32, work 32)"),
      ("delete c", "ok (quota 26, work 32)"),
      ("put q new", "ok (quota 32, work 32)"),
      ("delete x", "ok (quota 13, work 16)"),
    ])
    expect run_command("merge db --all --steps 1") == printed("more (work 29, debt 125)\n")
    expect_batch([
      ("merge", "more (work 32, debt 93)"),
      ("merge", "more (work 32, debt 61)"),
      ("get c", "missing"),
      ("get q", "found new"),
      ("merge", "more (work 29, debt 32)"),
    ])
    expect_batch([
      ("put c back", "ok (quota 10, work 16)"),
      ("merge", "more (work 16, debt 0)"),
      ("delete a", "ok (quota 0, work 0)"),
      ("merge", "more (work 29, debt 91)"),
      ("get a", "missing"),
      ("get c", "found back"),
    ])
    expect run_command("merge db") == printed("done (work 294, debt 0)\n")
    expect run_command("batch db", input: "merge all\nmerge\nmerge\n")
      == printed("done (work 0, debt 0)\n".repeat(3))
    expect run_command("scan db")
      == printed("b bbb\nc back\nf fff\nh hhh\nk kkk\nm mmm\nq new\nt ttt\n")
  })
}

test "a sweep stays ended, though it was writes that finished its last merge" with scenarios {
  with_store(() => {
    _ = run_command("batch db", input: "put a 1\nput b 2\nput c 3\n")
    expect run_command("merge db --all --steps 1") == printed("more (work 28, debt 14)\n")
    _ = run_command("put db a 4")
    expect run_command(each("merge db", "batch db"), input: "merge\n")
      == printed("done (work 0, debt 0)\n")

    // These make a level 2, so a sweep that was still on would take level 1 down to it.
    for n in 0..6 { _ = put_numbered(n) }
    expect run_command("merge db").stdout.starts_with("done")
    expect run_command("merge db --all").stdout != "done (work 0, debt 0)\n"
  })
}

test "a merge with nothing to do writes nothing" with scenarios {
  with_deep_store(() => {
    expect run_command("merge db --all").stdout.starts_with("done")
    before = disk_changes()
    nothing = "done (work 0, debt 0)\n"
    expect run_command(each("merge db", "merge db --all")) == printed(nothing)
    expect run_command("batch db", input: "merge\nmerge all\n") == printed(nothing.repeat(2))
    expect disk_changes() == before
  })
}

test "once a batch has said done, a power loss keeps the steps' work" with scenarios {
  with_store(() => {
    run_up_debt()
    process = start_command("batch db")
    for count, line in ["merge", each("get 00", "delete 00"), "merge"] {
      process.type_text("{line}\n")
      expect becomes_true(1s, () => process.stdout().count("\n") == count + 1)
    }

    expect process.stdout().contains("done")
    power_loss()
    idle_work = if process.stdout().contains("done (work 0,") { 32 } else { 64 }
    report = run_command("report db").stdout
    expect report.contains("debt: 0 bytes") and report.contains("idle work: {idle_work} bytes")
  })
}

test "once a batch has answered merge all, the sweep carries on after a power loss" with scenarios {
  with_store(() => {
    _ = run_command("batch db", input: "put a 1\nput b 2\nput c 3\ndelete b\n")
    process = start_command("batch db")
    process.type_text("merge all\n")
    expect becomes_true(1s, () => process.stdout() == "more (work 27, debt 14)\n")
    power_loss()
    expect run_command("batch db", input: "merge\n") == printed("done (work 14, debt 0)\n")
  })
}

test "whatever fails among the steps, answered writes and sealed steps are kept" with scenarios {
  set_time_limit(120s)
  with_deep_store(each(96, journaling_buffer), () => {
    lines: List<Text> = [
      "put a 1", "merge all", "put b 2", "merge", "put c 3", "merge", "merge", "put d 4",
    ]
    earlier = run_command("scan db").stdout
    answers = simulate(() => answers_one_by_one(lines))
    power_loss()

    var kept = copy earlier, work = 0, sealed_work = 0
    for position, answer in answers {
      if lines[position].strip_prefix("put ") is some(pair) {
        expect answer.starts_with("ok")
        kept.add("{pair}\n")
      } else {
        work += work_in(answer)
        if answer.starts_with("done") or lines[position] == "merge all" { sealed_work = work }
      }
    }

    found = run_command("scan db").stdout
    unanswered = lines.get(answers.size)?.strip_prefix("put ") else ""
    expect found == kept or found == "{kept}{unanswered}\n"
    expect sealed_work <= reported_idle_work() <= work + 400
    expect run_command("batch db", input: "merge\n".repeat(20)).stdout
      .ends_with("done (work 0, debt 0)\n")
    expect run_command("scan db").stdout == found
  })
}

test "whatever fails, merge's steps are all or nothing" with scenarios {
  with_deep_store(() => {
    check_all_or_nothing("merge db --all", reads: ["scan db", "report db"])
  })
}

test "after a sweep is killed, a batch carries on merging while it commits" with scenarios {
  with_long_sweep(sweep => {
    sweep.signal(:kill)
    batch = start_command("batch db")
    batch.type_text("merge all\n")

    // Its first commit begins by making the journals.
    while not names_in("db").any(name => name.ends_with(".journal")) { _ = tasks.sleep(1ms) }
    batch.type_text("merge\n".repeat(30))
    batch.close_input()
    expect batch.wait_for_exit(60s) == 0 and batch.stderr() == ""
    expect batch.stdout().count("more") == 31
    expect run_command("scan db") == run_command("scan unbroken")
  })
}

test "a merge removes the needless files that a crash has left" with scenarios {
  with_deep_store(() => {
    _ = run_command("merge db --all")
    write_file("db/2.table", "merged away")
    expect run_command(each("merge db", "batch db"), input: "merge\n")
      == printed("done (work 0, debt 0)\n")
    power_loss()
    expect read_file("db/2.table") is none
  })
}

test "a merge removes a manifest that a crash left half saved" with scenarios {
  with_store(() => {
    _ = run_command("put db a 1")
    expect_merge_clears_up_after_a_put()
  })
}

test "a merge removes a log and a history that hold only a killed write" with scenarios {
  with_store(() => expect_merge_clears_up_after_a_put())
}

test "whatever stops a command, the next merge gets to done, and leaves no needless file"
    with scenarios {
  with_store(() => {
    _ = run_command("batch db", input: each(Past.all).input)
    earlier = run_command("scan db").stdout
    stopped = each("put db k v", "merge db --all", "batch db")
    input = "put k v\nmerge all\n"

    // The simulation's own power losses may come after `done`, and leave files for the next merge.
    answers = simulate(except: [:power_loss], () => run_command(stopped, input: input)).stdout
    if each(false, true) { power_loss() }
    expect_put_kept_if(answers.starts_with("ok"), earlier)

    result = run_command(each("merge db", "batch db"), input: "merge\n".repeat(12))
    expect result.exit_code == 0 and result.stderr == "" and result.stdout.contains("done")
    expect_put_kept_if(answers.starts_with("ok"), earlier)
    expect needless_files() == []
  })
}
