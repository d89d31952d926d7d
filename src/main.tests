// These tests run the real main on a simulated machine.
import sim
import server/scenarios {
  CommandResult, becomes_true, check_all_or_nothing, check_concurrent, main_host, power_loss,
  read_file, read_file_bytes, remove_file, run_command, set_disk_fault, start_command, write_file,
}
import tasks

// Runs a scene on a machine whose disk is empty.
fn with_machine(scene: fn()) { scenarios.run(main, autostart: false, () => scene()) }

// Runs a scene that starts with a tiny store in db, whose merges begin after a few writes.
fn with_store(scene: fn()) {
  with_machine(() => {
    expect run_command("init db --cap 32 --buffer 128 --growth 2") == CommandResult {}
    scene()
  })
}

fn printed(text: Str) -> CommandResult { CommandResult { stdout: text } }

fn failed(exit_code: Int, message: Str) -> CommandResult {
  CommandResult { exit_code, stderr: "paced: {message}\n" }
}

// Each of these writes is 32 bytes.
fn put_numbered(n: Int) -> CommandResult {
  run_command("put db {n.zero_pad(2)} value-of-number-{n.zero_pad(2)}")
}

test "a key can be set, read and removed" with scenarios {
  with_store(() => {
    expect run_command("put db k one") == printed("ok (quota 0, work 0)\n")
    expect run_command("get db k") == printed("one\n")
    expect run_command("delete db k") == printed("ok (quota 0, work 0)\n")
    expect run_command("get db k") == CommandResult { exit_code: 1 }
  })
}

test "a scan prints a range of keys in order" with scenarios {
  with_store(() => {
    for key in ["d", "b", "a", "e", "c"] { _ = run_command("put db {key} 'is {key}'") }
    _ = run_command("delete db c")
    expect run_command("scan db") == printed("a is a\nb is b\nd is d\ne is e\n")
    expect run_command("scan db --from b --before e") == printed("b is b\nd is d\n")
  })
}

test "a refused write isn't stored, and gets in when it's retried" with scenarios {
  with_store(() => {
    var n = 0, result = put_numbered(n)
    while result.exit_code == 0 {
      n += 1
      result = put_numbered(n)
    }

    expect result
      == CommandResult { exit_code: 3, stdout: "refused: level 0 is full (quota 32, work 32)\n" }
    expect run_command("get db {n.zero_pad(2)}").exit_code == 1
    while result.exit_code == 3 { result = put_numbered(n) }
    expect result.exit_code == 0
    expect run_command("get db {n.zero_pad(2)}").exit_code == 0
  })
}

const not_a_request = "expected put KEY VALUE, delete KEY, get KEY, merge, merge all or cap N"

test "a batch answers each line, and stops at one that isn't a request" with scenarios {
  with_store(() => {
    ok = "ok (quota 0, work 0)\n"
    expect run_command("batch db", input: "put a 1 2\r\nget a\n\ndelete a\nget a\nput b 3\n")
      == printed("{ok}found 1 2\n{ok}missing\n{ok}")
    expect run_command("batch db", input: "put c 4\nput d\nput e 5\n")
      == CommandResult { ..failed(2, "line 2: {not_a_request}"), stdout: ok }

    expect run_command("scan db") == printed("b 3\nc 4\n")
  })
}

fn cut_off(line: Int, answers: Str) -> CommandResult {
  message = "line {line}: it has no newline, so it may have been cut off"
  CommandResult { ..failed(2, message), stdout: answers }
}

test "a last line with no newline isn't carried out" with scenarios {
  with_store(() => {
    expect run_command("batch db", input: "put user:1 ann\nput balance 1000\nput balance 10")
      == cut_off(3, "ok (quota 0, work 0)\n".repeat(2))
    expect run_command("batch db", input: "\ndelete user:1") == cut_off(2, "")
    expect run_command("batch db", input: "") == CommandResult {}
    expect run_command("scan db") == printed("balance 1000\nuser:1 ann\n")
  })
}

table Line  | text: Str {
  put       | "put user:1 ann\n"
  other_put | "put user:12 1000\r\n"
  delete    | "delete user:12\n"
  get       | "get user:12\n"
  cap       | "cap 160\n"
  empty     | "\r\n"
}

type Lines = List<Line> where it.size <= 6

test "wherever its input is cut, a batch does just what its whole lines ask" (
  lines: Lines,
  position: u8,
) with scenarios {
  input = lines.map(line => "{line.text}").join("")
  sent = input.first_bytes(Int(position) % (input.size + 1))
  whole = sent.first_bytes((sent.find_last('\n') else -1) + 1)
  with_store(() => {
    _ = run_command("init whole --cap 32 --buffer 128 --growth 2")
    wanted = run_command("batch whole", input: whole)
    result = run_command("batch db", input: sent)
    expect result
      == if sent == whole { wanted } else { cut_off(whole.count("\n") + 1, wanted.stdout) }
    for command in ["scan", "report"] {
      expect run_command("{command} db") == run_command("{command} whole")
    }
  })
}

test "a batch carries on after a refusal, and its exit code tells of it" with scenarios {
  with_store(() => {
    input =
      List.filled_by(12, n => "put {n.zero_pad(2)} value-of-number-{n.zero_pad(2)}\n").join("")
    expect run_command("batch db", input: input).exit_code == 3
    expect run_command("scan db").stdout.lines().map(line => line.first_bytes(2)).join(" ")
      == "00 01 02 03 04 05 06 07 11"
    expect run_command("batch db", input: "put k {"x".repeat(20)}\nget k\n") == CommandResult {
      exit_code: 2,
      stdout: "refused: over 32 bytes (quota 0, work 0)\nmissing\n",
    }
  })
}

test "a batch answers without waiting for more input, and its answer means saved" with scenarios {
  with_store(() => {
    process = start_command("batch db")
    process.type_text("put k v\n")
    expect becomes_true(1s, () => process.stdout() == "ok (quota 0, work 0)\n")
    expect run_command("get db k") == failed(4, "the store is in use by another command")
    power_loss()
    expect run_command("get db k") == printed("v\n")
  })
}

test "the report shows the debt, each write's work and the refusals" with scenarios {
  with_store(() => {
    for n in 0..14 { _ = put_numbered(n) }
    _ = run_command("put db k {"x".repeat(20)}")
    report = """
      cap 32, buffer 128, growth 2

      level  capacity  size  headroom  debt  boundary
          0       128   128         0    64  05
          1       256   128         0   192  -
          2       512    64       192     0  -

      debt: 256 bytes
      accepted: 10 writes, 320 bytes
      refused: 5 writes
      merge work: 384 bytes, at most 32 in one write

        write    size   quota    work  outcome
            1      32       0       0  ok
            2      32       0       0  ok
            3      32      32      32  ok (merged 32 for level 0)
            4      32      32      32  ok (merged 32 for level 0)
            5      32      32      32  ok (merged 32 for level 0)
            6      32      32      32  ok (merged 32 for level 0)
            7      32      32      32  ok (merged 32 for level 0)
            8      32      32      32  ok (merged 32 for level 0)
            9      32      32      32  refused: level 0 is full (merged 32 for level 0)
           10      32      32      32  refused: level 0 is full (merged 32 for level 0)
           11      32      32      32  refused: level 1 is full (merged 32 for level 0)
           12      32      32      32  ok (merged 32 for level 1)
           13      32      32      32  refused: level 1 is full (merged 32 for level 0)
           14      32      32      32  ok (merged 32 for level 1)
           15      33       0       0  refused: over 32 bytes

      """
    expect run_command("report db") == printed(report)
    lines = report.lines()
    expect run_command("report db --last 2").stdout.lines()
      == lines[..lines.size - 15] + lines.last_items(2)
    expect run_command("report db --last 0").stdout.lines() == lines[..lines.size - 17]
  })
}

test "the report lists the latest writes that the store remembers, and totals them all"
    with scenarios {
  with_machine(() => {
    expect run_command("init db --cap 48 --buffer 128 --history 3") == CommandResult {}
    _ = run_command("batch db", input: "put user:1 ann\nput balance 1000\nput balance 10")
    input = """
      get balance
      get user:1
      put note far too long for this store
      put user:2 bob
      put user:3 cy
      put user:4 dee
      put a 1
      delete user:2
      put memo also too long for this store
      put b 2
      get balance
      """
    answers = """
      found 1000
      found ann
      refused: over 32 bytes (quota 0, work 0)
      ok (quota 0, work 0)
      ok (quota 21, work 23)
      ok (quota 22, work 21)
      ok (quota 14, work 21)
      ok (quota 0, work 0)
      refused: over 32 bytes (quota 0, work 0)
      ok (quota 36, work 37)

      """
    expect run_command("batch db", input: input) == cut_off(11, answers)

    report = """
      cap 48, buffer 128, growth 4

      level  capacity  size  headroom  debt  boundary
          0       128    73        55   101  balance
          1       512    79       360     0  -

      debt: 101 bytes
      accepted: 8 writes, 152 bytes
      refused: 2 writes
      merge work: 102 bytes, at most 37 in one write

        write    size   quota    work  outcome
            8      18       0       0  ok
            9      44       0       0  refused: over 32 bytes
           10      14      36      37  ok (merged 37 for level 0)

      """
    expect run_command("report db") == printed(report)
    expect run_command("report db --last 5") == printed(report)
    lines = report.lines()
    expect run_command("report db --last 1").stdout.lines() == lines[..12] + lines[14..]
  })
}

test "a store may remember from no writes to a billion" with scenarios {
  with_machine(() => {
    for length in ["1000000001", "-1", "1.5", "many"] {
      result = run_command("init db --history {length}")
      expect result.exit_code == 2 and result.stderr.contains("--history")
    }

    length = each(0, 1_000_000_000)
    expect run_command("init db --history {length}") == CommandResult {}
    _ = run_command("put db k v")
    report = run_command("report db --last 1").stdout
    expect report.contains("accepted: 1 write,") and report.contains("outcome") == (length > 0)
  })
}

test "mistakes have their own messages and exit codes" with scenarios {
  with_store(() => {
    expect run_command("get elsewhere k") == failed(4, "there's no store in that folder")
    expect run_command("init db") == failed(4, "the folder isn't empty")
    expect run_command("put db k {"x".repeat(20)}")
      == CommandResult { exit_code: 2, stdout: "refused: over 32 bytes (quota 0, work 0)\n" }
    expect run_command("put db 'two words' v").stderr.contains("has to be one word")
    expect run_command("put db k 'two\nlines'").stderr.contains("has to be one line")
    expect run_command("init other --growth 1").exit_code == 2
  })
}

table Concurrent | arguments: Str {
  put            | "put db 00 changed"
  other_put      | "put db 09 added"
  delete         | "delete db 00"
  get            | "get db 00"
  merge          | "merge db --all"
  cap            | "cap db 100"
  other_cap      | "cap db 40"
}

const reads: List<Text> = ["scan db"]

test "two commands at once act as if one ran after the other" (
  first: Concurrent,
  second: Concurrent,
) with scenarios {
  with_store(() => {
    for n in 0..3 { _ = put_numbered(n) }
    check_concurrent(first.arguments, second.arguments, reads, busy: ["in use"])
  })
}

test "whatever fails, a write that ends a merge is all or nothing" with scenarios {
  with_store(() => {
    for n in 0..3 { _ = put_numbered(n) }
    check_all_or_nothing("put db 00 a-different-value!", reads: reads)
  })
}

test "whatever fails, a store is created whole or not at all" with scenarios {
  with_machine(() => check_all_or_nothing("init db", reads: ["scan db"]))
}

// Twelve keys are each overwritten, so that merges are under way at two levels.
fn round_of_puts(round: Int) -> Text {
  List.filled_by(12, n => "put {(n * 5 % 12).zero_pad(2)} round-{round}\n").join("")
}

// The usual buffer is too small for a round to go in a journal. With this one, a batch's second and
// third rounds do, and then a commit is due.
const journaling_buffer = 1536

fn with_deep_store(buffer: Int = 96, scene: fn()) {
  with_machine(() => {
    expect run_command("init db --cap 400 --buffer {buffer} --growth 2").exit_code == 0
    expect run_command("batch db", input: round_of_puts(0) + round_of_puts(1)).exit_code == 0
    scene()
  })
}

test "whatever fails, a group of writes and its merges are all or nothing" with scenarios {
  with_deep_store(() => {
    check_all_or_nothing(
      "batch db",
      input: "delete 05\n{round_of_puts(2)}delete 07\n",
      reads: reads,
    )
  })
}

test "whatever fails, an answered write is kept, and the merges go on afterwards" with scenarios {
  with_deep_store(() => {
    answer = simulate(() => run_command("put db 03 during")).stdout
    expect run_command("put db 04 after").exit_code == 0
    power_loss()
    expect run_command("get db 04") == printed("after\n")
    survivor = run_command("get db 03").stdout
    expect survivor == "during\n" or (survivor == "round-1\n" and answer.is_empty())

    expect run_command("batch db", input: round_of_puts(2)).exit_code == 0
    expect run_command("scan db").stdout.count("round-2") == 12
  })
}

// A round's gets make it too large to be answered by the thread that serves it.
fn round_with_gets(round: Int, gets: Int) -> Text { round_of_puts(round) + "get 05\n".repeat(gets) }

// Sends each round once the last has been answered. Returns how many were, before any failure.
fn answered_rounds(rounds: Int, gets: Int, preamble: Str = "") -> Int {
  process = start_command("batch db")
  process.type_text(preamble)
  for round in 0..rounds {
    process.type_text(round_with_gets(2 + round, gets))
    if not becomes_true(60s, () => process.stdout().count("\n") == (12 + gets) * (round + 1)) {
      return round
    }

    expect process.stdout().count("found round-{2 + round}\n") == gets
  }

  rounds
}

// A report and a writer each recover the journal's writes, and have to agree with the scan.
fn expect_recovery_agrees(scanned: Str, writes: Int) {
  expect run_command("report db --last 0").stdout.contains("accepted: {writes} writes")
  expect run_command("put db zz after").exit_code == 0
  expect run_command("scan db").stdout == "{scanned}zz after\n"
}

fn expect_rounds_kept(answered: Int) {
  power_loss()
  kept = run_command("scan db").stdout
  expect kept.count("round-{1 + answered}") == 12 or kept.count("round-{2 + answered}") == 12

  writes = if kept.contains("round-{1 + answered}") {
    24 + 12 * answered
  } else {
    36 + 12 * answered
  }

  expect_recovery_agrees(kept, writes)
}

test "answered groups survive a power loss, as one journal follows another" with scenarios {
  rounds = each(2, 11, 12, 25)
  gets = each(1, 100)
  with_deep_store(each(96, journaling_buffer), () => {
    expect answered_rounds(rounds, gets) == rounds
    expect_rounds_kept(rounds)
  })
}

// A simulation may hand over the first 200 bytes one at a time. If those are empty lines, each
// round is still one group.
const empty_lines = "\n".repeat(200)

test "whatever fails, a batch's answered groups are kept, and the rest are all or nothing"
    with scenarios {
  gets = each(1, 100)
  with_deep_store(
    each(96, journaling_buffer),
    () => expect_rounds_kept(simulate(() => answered_rounds(3, gets, empty_lines))),
  )
}

// The store has the answered rounds, and then just the first so many writes of the next.
fn expect_no_gaps(answered: Int) {
  power_loss()
  kept = run_command("scan db").stdout
  count = kept.count("round-{2 + answered}")
  puts = round_of_puts(2 + answered).lines()[..count] + round_of_puts(1 + answered).lines()[count..]
  expect kept.lines().map(pair => "put {pair}") == puts.map(line => "{line}").sorted()

  expect_recovery_agrees(kept, writes: 24 + 12 * answered + count)
}

test "however a batch's input is split, a failure keeps its writes in order, with no gaps"
    with scenarios {
  gets = each(1, 100)
  with_deep_store(
    each(96, journaling_buffer),
    () => expect_no_gaps(simulate(() => answered_rounds(3, gets))),
  )
}

test "a round that arrives in pieces may be kept in part" with scenarios {
  faults = "short_reads(stdin, 1), error(Stdout.write_unbuffered, 1, failed(other))"
  with_deep_store(() => {
    expect_no_gaps(simulate(replay: faults, () => answered_rounds(3, 100)))
    expect run_command("scan db").stdout.count("round-2") == 1
  })
}

// Each burst is too large for a journal, and for the batch to take it as all that there is to come.
fn burst(round: Int) -> Text {
  List.filled_by(90, n => "put {n % 30} {round}-{n}\n").join("")
}

// The quota and the work of each write, as its answer would give them.
fn reported_answers() -> List<Text> {
  rows = run_command("report db").stdout.lines().filter(line => line.contains("  ok"))
  rows.map(row => "ok (quota {row.words().list()[2]}, work {row.words().list()[3]})")
}

test "a burst that needs a commit is answered without waiting for more input" with scenarios {
  with_deep_store(journaling_buffer, () => {
    process = start_command("batch db")
    for round in 1..=3 {
      process.type_text("{burst(round)}get 29\n")
      expect becomes_true(1s, () => process.stdout().ends_with("found {round}-89\n"))
    }
  })
}

test "whatever fails, writes that are sent without waiting keep their answers" with scenarios {
  with_deep_store(journaling_buffer, () => {
    earlier = reported_answers()
    groups = [round_of_puts(2), burst(3), round_of_puts(4), burst(5), round_of_puts(6)]
    pause = each(2ms, 25ms)
    printed = simulate(() => {
      process = start_command("batch db")
      for group in groups {
        process.type_text(group)
        _ = tasks.sleep(pause)
      }

      _ = becomes_true(60s, () => process.stdout().count("\n") == 216)
      process.stdout()
    })

    power_loss()
    answers = printed.lines().first_items(printed.count("\n")).map(line => "{line}")
    reported = reported_answers()
    expect reported.first_items(earlier.size + answers.size) == earlier + answers

    // The store has just the writes that the report lists.
    sent = round_of_puts(0) + round_of_puts(1) + groups.join("")
    _ = run_command("init unbroken")
    _ = run_command("batch unbroken", input: sent.lines()[..reported.size].join("\n") + "\n")
    expect run_command("scan db") == run_command("scan unbroken")
  })
}

// Leaves level 0 with a debt of 64 bytes, which is two steps.
fn run_up_debt() {
  for n in 0..2 { _ = put_numbered(n) }
}

test "a batch's steps are answered in turn, and the report totals them apart from the writes"
    with scenarios {
  with_store(() => {
    run_up_debt()
    expect run_command("batch db", input: "get 01\nmerge\nget 00\n")
      == printed("found value-of-number-01\nmore (work 32, debt 32)\nfound value-of-number-00\n")
    expect run_command("batch db", input: "merge\r\nmerge\n")
      == printed("done (work 32, debt 0)\ndone (work 0, debt 0)\n")
    totals = """
      accepted: 2 writes, 64 bytes
      refused: 0 writes
      merge work: 0 bytes, at most 0 in one write
      idle work: 64 bytes

        write    size   quota    work  outcome
            1      32       0       0  ok
            2      32       0       0  ok

      """
    expect run_command("report db").stdout.ends_with(totals)
  })
}

test "once a batch has said done, a power loss keeps the steps' work" with scenarios {
  with_store(() => {
    run_up_debt()
    process = start_command("batch db")
    for count, line in ["merge", each("get 00", "delete 00"), "merge"] {
      process.type_text("{line}\n")
      expect becomes_true(1s, () => process.stdout().count("\n") == count + 1)
    }

    expect process.stdout().contains("done")
    power_loss()
    idle_work = if process.stdout().contains("done (work 0,") { 32 } else { 64 }
    report = run_command("report db").stdout
    expect report.contains("debt: 0 bytes") and report.contains("idle work: {idle_work} bytes")
  })
}

test "once a batch has answered merge all, the sweep carries on after a power loss" with scenarios {
  with_store(() => {
    _ = run_command("batch db", input: "put a 1\nput b 2\nput c 3\ndelete b\n")
    process = start_command("batch db")
    process.type_text("merge all\n")
    expect becomes_true(1s, () => process.stdout() == "more (work 27, debt 14)\n")
    power_loss()
    expect run_command("batch db", input: "merge\n") == printed("done (work 14, debt 0)\n")
  })
}

// Sends each line once the last has been answered, and returns the answers up to any failure.
fn answers_one_by_one(lines: [Text]) -> List<Text> {
  process = start_command("batch db")
  for count, line in lines {
    process.type_text("{line}\n")
    if not becomes_true(60s, () => process.stdout().count("\n") > count) { break }
  }

  process.stdout().lines().first_items(process.stdout().count("\n")).map(line => "{line}")
}

fn work_in(answer: Str) -> Int {
  answer.words().list()[2].trim_suffix(",").to_int() else never
}

fn reported_idle_work() -> Int {
  (_, rest) = run_command("report db --last 0").stdout.cut_text("idle work: ")
  (rest?.cut(' ').0 else "0").to_int() else panic("it's a number")
}

test "whatever fails among the steps, answered writes and sealed steps are kept" with scenarios {
  set_time_limit(120s)
  with_deep_store(each(96, journaling_buffer), () => {
    lines: List<Text> = [
      "put a 1", "merge all", "put b 2", "merge", "put c 3", "merge", "merge", "put d 4",
    ]
    earlier = run_command("scan db").stdout
    answers = simulate(() => answers_one_by_one(lines))
    power_loss()

    var kept = copy earlier, work = 0, sealed_work = 0
    for position, answer in answers {
      if lines[position].strip_prefix("put ") is some(pair) {
        expect answer.starts_with("ok")
        kept.add("{pair}\n")
      } else {
        work += work_in(answer)
        if answer.starts_with("done") or lines[position] == "merge all" { sealed_work = work }
      }
    }

    found = run_command("scan db").stdout
    unanswered = lines.get(answers.size)?.strip_prefix("put ") else ""
    expect found == kept or found == "{kept}{unanswered}\n"
    expect sealed_work <= reported_idle_work() <= work + 400
    expect run_command("batch db", input: "merge\n".repeat(20)).stdout
      .ends_with("done (work 0, debt 0)\n")
    expect run_command("scan db").stdout == found
  })
}

// Requests, each with its answer.
const quiet_moments: List<(Text, Text)> = [
  ("merge", "done (work 0, debt 0)"),
  ("merge all", "done (work 0, debt 0)"),
  ("put a 111", "ok (quota 0, work 0)"),
  ("put b 222", "ok (quota 0, work 0)"),
  ("put c 333", "ok (quota 0, work 0)"),
  ("put d 444", "ok (quota 0, work 0)"),
  ("merge", "more (work 48, debt 16)"),
  ("get a", "found 111"),
  ("get d", "found 444"),
  ("put e 555", "ok (quota 4, work 16)"),
  ("merge", "done (work 0, debt 0)"),
  ("put f 666", "ok (quota 0, work 0)"),
  ("put g 777", "ok (quota 0, work 0)"),
  ("put h 888", "ok (quota 0, work 0)"),
  ("merge", "more (work 48, debt 80)"),
  ("merge", "more (work 48, debt 32)"),
  ("merge", "done (work 32, debt 0)"),
  ("merge", "done (work 0, debt 0)"),
  ("delete b", "ok (quota 0, work 0)"),
  ("put a 1", "ok (quota 0, work 0)"),
]

const overload_and_sweep: List<(Text, Text)> = [
  ("put i iiiiiiiiiiii", "ok (quota 0, work 0)"),
  ("put j jjjjjjjjjjjj", "ok (quota 0, work 0)"),
  ("put k kkkkkkkkkkkk", "ok (quota 0, work 0)"),
  ("put l llllllllllll", "ok (quota 48, work 46)"),
  ("put m mmmmmmmmmmmm", "ok (quota 48, work 48)"),
  ("put n nnnnnnnnnnnn", "ok (quota 48, work 41)"),
  ("put o oooooooooooo", "ok (quota 48, work 25)"),
  ("put p pppppppppppp", "ok (quota 25, work 25)"),
  ("delete c", "refused: level 0 is full (quota 48, work 46)"),
  ("merge all", "more (work 48, debt 216)"),
  ("merge", "more (work 41, debt 175)"),
  ("merge", "more (work 25, debt 150)"),
  ("merge", "more (work 25, debt 125)"),
  ("merge", "more (work 25, debt 310)"),
  ("delete c", "ok (quota 48, work 25)"),
  ("get c", "missing"),
]

fn requests_of(exchanges: [(Text, Text)]) -> Text {
  exchanges.map(((request, _)) => "{request}\n").join("")
}

fn answers_of(exchanges: [(Text, Text)]) -> Text {
  exchanges.map(((_, answer)) => "{answer}\n").join("")
}

test "steps and sweeps carry on from one command to the next" with scenarios {
  with_machine(() => {
    expect run_command("init db --cap 48 --buffer 128") == CommandResult {}
    expect run_command("batch db", input: requests_of(quiet_moments))
      == printed(answers_of(quiet_moments))
    expect run_command("merge db --all --steps 2") == printed("more (work 91, debt 64)\n")
    expect run_command("merge db") == printed("done (work 64, debt 0)\n")
    expect run_command("batch db", input: "{requests_of(overload_and_sweep)}merge now\nmerge\n")
      == CommandResult {
        ..failed(2, "line 17: {not_a_request}"),
        stdout: answers_of(overload_and_sweep),
      }

    expect run_command("merge db --steps 1000") == printed("done (work 721, debt 0)\n")
    report = """
      cap 48, buffer 128, growth 4

      level  capacity  size  headroom  debt  boundary
          0       128     0       128     0  -
          1       512     0       512     0  -
          2      2048   294      1754     0  -

      debt: 0 bytes
      accepted: 19 writes, 368 bytes
      refused: 1 write
      merge work: 272 bytes, at most 48 in one write
      idle work: 1216 bytes

        write    size   quota    work  outcome
           20      13      48      25  ok (merged 25 for level 0)

      """
    expect run_command("report db --last 1") == printed(report)
  })
}

fn expect_batch(exchanges: [(Text, Text)]) {
  expect run_command("batch db", input: requests_of(exchanges)) == printed(answers_of(exchanges))
}

test "a sweep carries on through batches that read and write" with scenarios {
  with_machine(() => {
    expect run_command("init db --cap 40 --buffer 128 --growth 2") == CommandResult {}
    expect_batch([
      ("put m mmm", "ok (quota 0, work 0)"),
      ("put c ccc", "ok (quota 0, work 0)"),
      ("put x xxx", "ok (quota 0, work 0)"),
      ("put a aaa", "ok (quota 0, work 0)"),
      ("put q qqq", "ok (quota 16, work 16)"),
      ("put h hhh", "ok (quota 16, work 16)"),
      ("put t ttt", "ok (quota 16, work 16)"),
      ("put f fff", "ok (quota 16, work 16)"),
      ("put k kkk", "ok (quota 32, work 32)"),
      ("put b bbb", "ok (quota 32, work 32)"),
      ("delete c", "ok (quota 26, work 32)"),
      ("put q new", "ok (quota 32, work 32)"),
      ("delete x", "ok (quota 13, work 16)"),
    ])
    expect run_command("merge db --all --steps 1") == printed("more (work 29, debt 125)\n")
    expect_batch([
      ("merge", "more (work 32, debt 93)"),
      ("merge", "more (work 32, debt 61)"),
      ("get c", "missing"),
      ("get q", "found new"),
      ("merge", "more (work 29, debt 32)"),
    ])
    expect_batch([
      ("put c back", "ok (quota 10, work 16)"),
      ("merge", "more (work 16, debt 0)"),
      ("delete a", "ok (quota 0, work 0)"),
      ("merge", "more (work 29, debt 91)"),
      ("get a", "missing"),
      ("get c", "found back"),
    ])
    expect run_command("merge db") == printed("done (work 294, debt 0)\n")
    expect run_command("batch db", input: "merge all\nmerge\nmerge\n")
      == printed("done (work 0, debt 0)\n".repeat(3))
    expect run_command("scan db")
      == printed("b bbb\nc back\nf fff\nh hhh\nk kkk\nm mmm\nq new\nt ttt\n")
  })
}

test "merge takes from one step to a billion" with scenarios {
  with_store(() => {
    run_up_debt()
    for count in ["0", "1000000001", "-1", "1.5", "many"] {
      result = run_command("merge db --steps {count}")
      expect result.exit_code == 2 and result.stdout == "" and result.stderr.contains("--steps")
    }

    expect run_command("merge db --steps 1") == printed("more (work 32, debt 32)\n")
    expect run_command("merge db --steps 1000000000") == printed("done (work 32, debt 0)\n")
    expect run_command("merge elsewhere") == failed(4, "there's no store in that folder")
  })
}

test "a sweep stays ended, though it was writes that finished its last merge" with scenarios {
  with_store(() => {
    _ = run_command("batch db", input: "put a 1\nput b 2\nput c 3\n")
    expect run_command("merge db --all --steps 1") == printed("more (work 28, debt 14)\n")
    _ = run_command("put db a 4")
    expect run_command(each("merge db", "batch db"), input: "merge\n")
      == printed("done (work 0, debt 0)\n")

    // These make a level 2, so a sweep that was still on would take level 1 down to it.
    for n in 0..6 { _ = put_numbered(n) }
    expect run_command("merge db").stdout.starts_with("done")
    expect run_command("merge db --all").stdout != "done (work 0, debt 0)\n"
  })
}

test "whatever fails, merge's steps are all or nothing" with scenarios {
  with_deep_store(() => {
    check_all_or_nothing("merge db --all", reads: ["scan db", "report db"])
  })
}

fn disk_changes() -> Int { main_host().edit_disk(disk => disk.changes_tried) }

test "a merge with nothing to do writes nothing" with scenarios {
  with_deep_store(() => {
    expect run_command("merge db --all").stdout.starts_with("done")
    before = disk_changes()
    nothing = "done (work 0, debt 0)\n"
    expect run_command(each("merge db", "merge db --all")) == printed(nothing)
    expect run_command("batch db", input: "merge\nmerge all\n") == printed(nothing.repeat(2))
    expect disk_changes() == before
  })
}

test "a merge removes the needless files that a crash has left" with scenarios {
  with_deep_store(() => {
    _ = run_command("merge db --all")
    write_file("db/2.table", "merged away")
    expect run_command(each("merge db", "batch db"), input: "merge\n")
      == printed("done (work 0, debt 0)\n")
    power_loss()
    expect read_file("db/2.table") is none
  })
}

// Steps take no simulated time. So the disk holds this sweep up at the oldest table, and it then
// looks once for commands that are waiting. turns.tests has the look that makes the turnstile.
fn with_long_sweep(scene: concurrent fn(scenarios.HostProcess)) {
  with_machine(() => {
    input = List.filled_by(400, n => "put {(n * 37 % 401).zero_pad(3)} value\n").join("")
    for dir in ["db", "unbroken"] {
      _ = run_command("init {dir} --cap 400 --buffer 80 --growth 2")
      _ = run_command("batch {dir}", input: input)
    }

    write_file("db/.turnstile", "")
    tables = names_in("db").filter_map(name => (try name.strip_suffix(".table")).to_int())
    set_disk_fault(:stalled("db/{tables.min() else never}.table"))
    sweep = start_command("merge db --all")
    _ = tasks.sleep(10ms)
    _ = tasks.all(
      () => scene(sweep),
      () => {
        _ = tasks.sleep(60ms)
        set_disk_fault(:ok)
      },
    )
  })
}

test "a merge lets waiting commands in within a second, and carries on" with scenarios {
  with_long_sweep(sweep => {
    commands = each(["get db 000"], ["put db a 1"], ["put db a 1", "get db 000", "put db b 2"])
    waiting = commands.map(command => start_command(command))
    for _ in 0..200 {
      if waiting.any(process => process.exit_code() is none) { _ = tasks.sleep(5ms) }
    }

    expect waiting.all(process => process.exit_code() == 0)
    expect sweep.exit_code() is none
    expect sweep.wait_for_exit(60s) == 0
    expect sweep.stdout() == "done (work {reported_idle_work()}, debt 0)\n"
    expect run_command("scan db").stdout.count("\n")
      == 400 + commands.count(command => command.starts_with("put"))
  })
}

test "a merge that's kept out for 10 seconds gives up, and keeps its work" with scenarios {
  with_long_sweep(sweep => {
    batch = start_command("batch db")
    expect sweep.wait_for_exit(10s) is none and sweep.wait_for_exit(1s) == 4
    expect sweep.stdout() == "" and sweep.stderr().contains("in use")
    batch.close_input()
    expect batch.wait_for_exit(1s) == 0
    power_loss()
    kept = reported_idle_work()
    rest = work_in(run_command("merge db").stdout)
    expect kept > 0 and rest > 0
    expect kept + rest == work_in(run_command("merge unbroken --all").stdout)
  })
}

test "two merges at once share the work" with scenarios {
  with_long_sweep(sweep => {
    other = run_command("merge db")
    expect other.exit_code == 0 and sweep.wait_for_exit(60s) == 0
    expect work_in(other.stdout) > 0
    expect work_in(other.stdout) + work_in(sweep.stdout())
      == work_in(run_command("merge unbroken --all").stdout)
  })
}

fn names_in(folder: Str) -> List<Text> {
  paths = main_host().edit_disk(disk => disk.files.keys())
  paths.filter_map(path => "{try path.strip_prefix("{folder}/")}")
}

test "after a sweep is killed, a batch carries on merging while it commits" with scenarios {
  with_long_sweep(sweep => {
    sweep.signal(:kill)
    batch = start_command("batch db")
    batch.type_text("merge all\n")

    // Its first commit begins by making the journals.
    while not names_in("db").any(name => name.ends_with(".journal")) { _ = tasks.sleep(1ms) }
    batch.type_text("merge\n".repeat(30))
    batch.close_input()
    expect batch.wait_for_exit(60s) == 0 and batch.stderr() == ""
    expect batch.stdout().count("more") == 31
    expect run_command("scan db") == run_command("scan unbroken")
  })
}

// Kills a put just before its manifest replaces the last, and then merges.
fn expect_merge_clears_up_after_a_put() {
  before = names_in("db").sorted()
  expect simulate(replay: "crash(Disk.publish, 1)", () => run_command("put db k v")).stdout == ""
  expect names_in("db").size > before.size
  expect run_command(each("merge db", "batch db"), input: "merge\n")
    == printed("done (work 0, debt 0)\n")
  expect names_in("db").sorted() == before
}

test "a merge removes a manifest that a crash left half saved" with scenarios {
  with_store(() => {
    _ = run_command("put db a 1")
    expect_merge_clears_up_after_a_put()
  })
}

test "a merge removes a log and a history that hold only a killed write" with scenarios {
  with_store(() => expect_merge_clears_up_after_a_put())
}

// A file is needed if a scan or a report can't do without it, or if it's the turnstile.
fn needless_files() -> List<Text> {
  names_in("db").filter(name => {
    if name == ".turnstile" { return false }
    contents = read_file_bytes("db/{name}") else panic("it was just listed")
    remove_file("db/{name}")
    is_needless = ["scan db", "report db"].all(command => run_command(command).exit_code == 0)
    write_file("db/{name}", contents)
    is_needless
  })
}

table Past | input: Str {
  unused   | ""
  swept    | "put a 1\nput b 2\nput c 3\nmerge all\nmerge\n"
  merging  | "put a 1\nput b 2\nput c 3\nput d 4\nput e 5\nput f 6\n"
}

fn expect_put_kept_if(is_answered: Bool, earlier: Str) {
  found = run_command("scan db")
  expect found == printed("{earlier}k v\n") or (found == printed(earlier) and not is_answered)
}

test "whatever stops a command, the next merge gets to done, and leaves no needless file"
    with scenarios {
  with_store(() => {
    _ = run_command("batch db", input: each(Past.all).input)
    earlier = run_command("scan db").stdout
    stopped = each("put db k v", "merge db --all", "batch db")
    input = "put k v\nmerge all\n"

    // The simulation's own power losses may come after `done`, and leave files for the next merge.
    answers = simulate(except: [:power_loss], () => run_command(stopped, input: input)).stdout
    if each(false, true) { power_loss() }
    expect_put_kept_if(answers.starts_with("ok"), earlier)

    result = run_command(each("merge db", "batch db"), input: "merge\n".repeat(12))
    expect result.exit_code == 0 and result.stderr == "" and result.stdout.contains("done")
    expect_put_kept_if(answers.starts_with("ok"), earlier)
    expect needless_files() == []
  })
}

test "cap takes the range that init does, and any other changes nothing" with scenarios {
  with_store(() => {
    before = disk_changes()
    for cap in ["15", "1073741825", "-1"] {
      expect run_command("cap db {cap}") == failed(2, "N must be 16 to 1073741824 (see --help)")
    }

    for cap in ["1.5", "many"] {
      expect run_command("cap db {cap}") == failed(2, "N has to be an integer (see --help)")
    }

    expect disk_changes() == before
    expect run_command("cap db 32") == printed("cap 32 (was 32)\n")
    expect run_command("cap db 16") == printed("cap 16 (was 32)\n")
    expect run_command("cap db 1073741824") == printed("cap 1073741824 (was 16)\n")
    expect run_command("cap elsewhere 32") == failed(4, "there's no store in that folder")
  })
}

fn below_entry(largest: Int) -> Text {
  "the cap can't be below {largest}, since the store holds an entry of that size to merge"
}

test "a cap below an entry is refused, until a merge has dropped that entry" with scenarios {
  with_store(() => {
    run_up_debt()
    _ = run_command("batch db", input: "merge\nmerge\ndelete 00\nput 01 short\n")
    before = disk_changes()
    expect run_command("cap db 31") == failed(2, below_entry(32))
    expect disk_changes() == before

    _ = run_command("merge db --all")
    expect run_command("cap db 18") == failed(2, below_entry(19))
    expect run_command("cap db 19") == printed("cap 19 (was 32)\n")
  })
}

test "setting the cap changes only the report's first line" with scenarios {
  with_store(() => {
    for n in 0..10 { _ = put_numbered(n) }
    _ = run_command("put db k {"x".repeat(20)}")
    _ = run_command("merge db --all --steps 1")
    before = run_command("report db").stdout
    expect run_command("cap db 100") == printed("cap 100 (was 32)\n")
    power_loss()
    expect run_command("report db") == printed(before.replace("cap 32,", "cap 100,"))
  })
}

test "whatever fails, a change of cap is all or nothing" with scenarios {
  with_deep_store(() => {
    check_all_or_nothing("cap db 21", reads: ["scan db", "report db"])
  })
}

const under_a_low_cap: List<(Text, Text)> = [
  ("put m mmm", "ok (quota 0, work 0)"),
  ("put c ccc", "ok (quota 0, work 0)"),
  ("put x xxx", "ok (quota 0, work 0)"),
  ("put a aaa", "ok (quota 0, work 0)"),
  ("put q qqq", "ok (quota 16, work 16)"),
  ("put h hhh", "ok (quota 16, work 16)"),
  ("put t ttt", "ok (quota 16, work 16)"),
  ("put f fff", "ok (quota 16, work 16)"),
  ("put k kkk", "ok (quota 24, work 16)"),
  ("put b bbb", "ok (quota 24, work 16)"),
  ("put r rrr", "ok (quota 24, work 16)"),
  ("put d ddd", "ok (quota 24, work 16)"),
  ("put w www", "ok (quota 24, work 16)"),
  ("put e eee", "ok (quota 24, work 16)"),
  ("put n nnn", "ok (quota 24, work 16)"),
  ("put j jjj", "ok (quota 24, work 16)"),
  ("put s sss", "ok (quota 24, work 16)"),
  ("put g ggg", "ok (quota 24, work 16)"),
  ("put p ppp", "refused: level 1 is full (quota 24, work 16)"),
  ("put long 0123456789", "refused: over 24 bytes (quota 0, work 0)"),
]

const under_changing_caps: List<(Text, Text)> = [
  ("put p ppp", "ok (quota 100, work 96)"),
  ("put long 0123456789", "ok (quota 100, work 96)"),
  ("merge all", "more (work 90, debt 176)"),
  ("cap 30", "cap 30 (was 100)"),
  ("merge", "more (work 16, debt 160)"),
  ("put wide 0123456789abcde", "refused: over 30 bytes (quota 0, work 0)"),
  ("get long", "found 0123456789"),
  ("cap 30", "cap 30 (was 30)"),
  ("delete a", "ok (quota 30, work 16)"),
  ("cap 64", "cap 64 (was 30)"),
  ("merge", "more (work 64, debt 240)"),
]

test "later writes and steps go by the new cap, and earlier rows stay as they were" with scenarios {
  with_machine(() => {
    expect run_command("init db --cap 24 --buffer 128 --growth 2") == CommandResult {}
    expect run_command("batch db", input: requests_of(under_a_low_cap))
      == CommandResult { exit_code: 2, stdout: answers_of(under_a_low_cap) }
    expect run_command("cap db 100") == printed("cap 100 (was 24)\n")
    expect run_command("batch db", input: requests_of(under_changing_caps))
      == CommandResult { exit_code: 2, stdout: answers_of(under_changing_caps) }
    expect run_command("cap db 15") == failed(2, "N must be 16 to 1073741824 (see --help)")
    expect run_command("batch db", input: "cap 40\ncap 1073741825\ncap 50\n") == CommandResult {
      ..failed(2, "line 2: the cap has to be an integer from 16 to 1073741824"),
      stdout: "cap 40 (was 64)\n",
    }

    report = """
      cap 40, buffer 128, growth 2

      level  capacity  size  headroom  debt  boundary
          0       128    29        99    48  p
          1       256   138        89    16  q
          2       512   176       169   176  -
          3      1024     0       681     0  -

      debt: 240 bytes
      accepted: 21 writes, 343 bytes
      refused: 3 writes
      merge work: 448 bytes, at most 96 in one write
      idle work: 170 bytes

        write    size   quota    work  outcome
           19      16      24      16  refused: level 1 is full (merged 16 for level 0)
           20      26       0       0  refused: over 24 bytes
           21      16     100      96  ok (merged 48 for level 1, 48 for level 0)
           22      26     100      96  ok (merged 32 for level 0, 64 for level 1)
           23      31       0       0  refused: over 30 bytes
           24      13      30      16  ok (merged 16 for level 1)

      """
    expect run_command("report db --last 6") == printed(report)
    expect run_command("merge db") == printed("done (work 901, debt 0)\n")
  })
}

test "in a batch, a cap below an entry is a bad line, and what came before it is kept"
    with scenarios {
  with_store(() => {
    expect run_command("batch db", input: "cap 20\nput a 1234567\ncap 19\nput b 2\n")
      == CommandResult {
        ..failed(2, "line 3: {below_entry(20)}"),
        stdout: "cap 20 (was 32)\nok (quota 0, work 0)\n",
      }

    power_loss()
    expect run_command("batch db", input: "get b\nput a 1\ncap 16\n")
      == printed("missing\nok (quota 0, work 0)\ncap 16 (was 20)\n")
  })
}

fn reported_cap() -> Int {
  run_command("report db --last 0").stdout.cut(',').0.trim_prefix("cap ").to_int() else never
}

test "whatever fails, an answered cap is kept, and no later write is kept without it"
    with scenarios {
  with_deep_store(journaling_buffer, () => {
    lines: List<Text> = [
      "put a 1",
      "cap 30",
      "put b 2",
      "cap 50",
      "put c {"x".repeat(37)}",
      "put d 4",
    ]
    earlier = run_command("scan db").stdout
    answers = simulate(() => answers_one_by_one(lines))
    power_loss()

    // The store as it is after each line.
    var states: List<(Int, Text)> = [(400, copy earlier)]
    for line in lines {
      var (cap, pairs) = copy states[states.size - 1]
      if line.strip_prefix("put ") is some(pair) { pairs.add("{pair}\n") }
      if line.strip_prefix("cap ")?.to_int() is some(number) { cap = number }
      states.push((cap, pairs))
    }

    expect states[answers.size..].first_items(2)
      .has((reported_cap(), run_command("scan db").stdout))
    expect run_command("merge db --all").stdout.starts_with("done")
  })
}

test "whatever fails, a write that's sent with its cap isn't kept without it" with scenarios {
  with_deep_store(journaling_buffer, () => {
    _ = run_command("cap db 30")
    pause = each(2ms, 25ms)
    answers = simulate(() => {
      process = start_command("batch db")
      for group in ["put a 1\n", "cap 50\n", "put b {"x".repeat(37)}\n", "put c 3\n"] {
        process.type_text(group)
        _ = tasks.sleep(pause)
      }

      _ = becomes_true(60s, () => process.stdout().count("\n") == 4)
      process.stdout()
    })

    power_loss()
    (cap, has_large) = (reported_cap(), run_command("get db b").exit_code == 0)
    expect cap == 50 or (cap == 30 and not has_large and not answers.contains("cap"))
    expect has_large or answers.count("\n") < 3
  })
}

fn report_without_idle_work(dir: Str) -> Text {
  run_command("report {dir}").stdout.lines().filter(line => not line.starts_with("idle")).join("\n")
}

test "a change of cap gets its turn during a merge, which keeps it and carries on" with scenarios {
  with_long_sweep(sweep => {
    expect run_command("cap db 20") == printed("cap 20 (was 400)\n")
    expect sweep.exit_code() is none and sweep.wait_for_exit(60s) == 0
    expect reported_cap() == 20
    expect sweep.stdout() == "done (work {reported_idle_work()}, debt 0)\n"

    // The cap affects when each merge begins, and so the total work, but not where it all ends up.
    _ = run_command("merge unbroken --all")
    _ = run_command("cap unbroken 20")
    expect report_without_idle_work("db") == report_without_idle_work("unbroken")
  })
}

// Moves the store in db to `moved`, and gives its name to the one in `other`.
fn replace_folder() {
  main_host().run_function(() => {
    io.rename("db", "moved")
    io.rename("other", "db")
  })
}

test "a batch keeps to the store that it opened, when another takes its name" with scenarios {
  with_store(() => {
    _ = run_command("init other")
    _ = run_command("put other theirs 1")
    batch = start_command("batch db")
    _ = tasks.sleep(500ms)
    replace_folder()
    batch.type_text("put k v\n")
    batch.close_input()
    expect batch.wait_for_exit(1s) == 0 and batch.stdout() == "ok (quota 0, work 0)\n"
    expect run_command("scan db") == printed("theirs 1\n")
    expect run_command("scan moved") == printed("k v\n")
  })
}

fn files_in(folder: Str) -> Map<Text, List<u8>> {
  Map.of(names_in(folder), name => {
    (copy name, read_file_bytes("{folder}/{name}") else panic("it was just listed"))
  })
}

const on_a_store: List<Text> = [
  "put DIR k v", "delete DIR 05", "get DIR 05", "scan DIR", "batch DIR", "merge DIR --all",
  "cap DIR 21", "report DIR",
]

// No command here takes this many.
const max_file_operations = 150

test "wherever another store takes its name, a command does just as it would have" with scenarios {
  with_machine(() => {
    for (dir, round) in [("db", 0), ("unbroken", 0), ("other", 1)] {
      _ = run_command("init {dir} --cap 400 --buffer 96 --growth 2")
      _ = run_command("batch {dir}", input: round_of_puts(round))
    }

    (command, input) = (each(on_a_store), "get 05\n{round_of_puts(2)}merge\n")
    wanted = run_command(command.replace("DIR", "unbroken"), input: input)
    (ours, theirs) = (files_in("db"), files_in("other"))

    // The first operation opens the store.
    operation = each(2..=max_file_operations)
    (result, replaced) = sim.pause_at_file_operation(
      operation,
      1m,
      () => run_command(command.replace("DIR", "db"), input: input),
      _ => replace_folder(),
    )

    if replaced is none { return }
    expect operation < max_file_operations and not theirs.is_empty()
    expect files_in("db") == theirs

    // A batch opens the folder again in its third, and gives up if it has been replaced by then.
    if command == "batch DIR" and operation <= 3 {
      expect result == failed(4, "the folder was replaced as it was being opened")
      expect files_in("moved") == ours
      return
    }

    expect result == wanted
    for read in ["scan", "report"] {
      expect run_command("{read} moved") == run_command("{read} unbroken")
    }
  })
}

test "a merge that has let a command in comes back to the store that it opened" with scenarios {
  with_long_sweep(sweep => {
    _ = run_command("init other")
    _ = run_command("put other theirs 1")
    theirs = files_in("other")
    batch = start_command("batch db")
    batch.type_text("get 000\n")
    expect becomes_true(1s, () => batch.stdout() == "found value\n")
    expect sweep.exit_code() is none
    replace_folder()
    batch.close_input()
    expect sweep.wait_for_exit(60s) == 0
    expect sweep.stdout() == run_command("merge unbroken --all").stdout
    expect files_in("db") == theirs
  })
}

test "a put whose value is -h fails, and says to put -- first" with scenarios {
  with_store(() => {
    expect run_command("put db k old") == printed("ok (quota 0, work 0)\n")
    result = run_command(each("put db k -h", "get db --help"))
    expect result.exit_code == 2 and result.stdout == "" and result.stderr.contains("put -- first")
    expect run_command("put db -- -h --help") == printed("ok (quota 0, work 0)\n")
    expect run_command("scan db") == printed("-h --help\nk old\n")
  })
}

const odd_words: List<Text> = ["db", "k", "-h", "--help", "--", "-x", "-hh", "help"]

// Every list of up to three of those.
fn each_argument_list() -> List<Text> { List.filled_by(each(0..=3), _ => copy each(odd_words)) }

test "whatever its arguments, a write or a get only exits with 0 if it's done, or for lone help"
    with scenarios {
  with_store(() => {
    (command, arguments) = (each("put", "delete", "get"), each_argument_list())
    before = disk_changes()
    result = run_command("{command} {arguments.join(" ")}")
    options = arguments.first_items(arguments.find("--") else arguments.size)
    if not options.any(word => word is "-h" | "--help") {
      is_written = disk_changes() > before
      expect (result.exit_code == 0) == is_written and result.stdout.starts_with("ok") == is_written
      return
    }

    expect disk_changes() == before
    if arguments.size == 1 {
      expect result.exit_code == 0 and result.stdout.starts_with("usage: paced {command} DIR")
    } else {
      expect result.exit_code == 2
        and result.stdout == ""
        and result.stderr.contains("put -- first")
    }
  })
}

test "the other commands give help among any arguments" with scenarios {
  with_store(() => {
    command = each("init", "scan", "batch", "merge", "cap", "report")
    result = run_command("{command} db {each("-h", "--help")}")
    expect result.exit_code == 0 and result.stdout.starts_with("usage: paced {command} ")
  })
}

const lost_manifest = "the store is damaged: its manifest is missing"

test "a store that has lost its manifest is called damaged" with scenarios {
  with_machine(() => {
    for name in ["1.log", "2.table", "history"] { write_file("db/{name}", "x") }
    expect run_command("put db k v") == failed(4, lost_manifest)
    for name in ["notes.txt", "old.log"] { write_file("mine/{name}", "mine\n") }
    expect run_command("get mine k") == failed(4, "there's no store in that folder")
  })
}

test "whichever of its files a store has lost, no command says that there's none" with scenarios {
  with_deep_store(() => {
    // A killed batch leaves journals too.
    expect answered_rounds(1, gets: 1) == 1
    power_loss()
    names = names_in("db")
    name = each(names)
    lost = if each(false, true) { names.filter(other => other != name) } else { [name] }
    for gone in lost { remove_file("db/{gone}") }

    before = files_in("db")
    result = run_command(each(on_a_store).replace("DIR", "db"), input: "put k v\n")
    expect not result.stderr.contains("no store")
    if lost.has("manifest") {
      expect result == failed(4, lost_manifest) and files_in("db") == before
    }
  })
}

test "a folder with no manifest is a damaged store just if a file has one of a store's names"
    with scenarios {
  with_machine(() => {
    ours: List<Text> = ["7.table", "7.log", "7.journal", "7.history", "history"]
    others: List<Text> = ["07.table", "7.log.bak", "old.history", ".turnstile", "history/notes"]
    name = each(ours + others)
    write_file("db/{name}", "x")
    expect run_command(each(on_a_store).replace("DIR", "db"))
      == failed(4, if ours.has(name) { lost_manifest } else { "there's no store in that folder" })
    expect names_in("db") == [name]
  })
}

test "after a sweep's early merge, each answer, the scan and the report are exact" with scenarios {
  with_machine(() => {
    expect run_command("init db --cap 48 --buffer 256 --growth 2") == CommandResult {}
    expect_batch([
      ("put a10 ", "ok (quota 0, work 0)"),
      ("put a9 two  words", "ok (quota 0, work 0)"),
      ("put Z upper", "ok (quota 0, work 0)"),
      ("put l {"x".repeat(35)}", "ok (quota 0, work 0)"),
      ("put t ttt", "ok (quota 0, work 0)"),
      ("merge all", "more (work 33, debt 88)"),
      ("put b bbb", "ok (quota 11, work 24)"),
      ("put s sss", "ok (quota 11, work 0)"),
      ("put f fff", "ok (quota 11, work 48)"),
      ("put d ddd", "ok (quota 11, work 0)"),
      ("put j jjj", "ok (quota 11, work 0)"),
      ("put k kkk", "ok (quota 11, work 0)"),
      ("put e eee", "ok (quota 11, work 16)"),
      ("put g ggg", "ok (quota 0, work 0)"),
      ("put v vvv", "ok (quota 32, work 33)"),
      ("put c ccc", "ok (quota 31, work 40)"),
      ("put w www", "ok (quota 31, work 32)"),
      ("put p ppp", "ok (quota 31, work 32)"),
      ("put r rrr", "ok (quota 32, work 34)"),
      ("put u uuu", "ok (quota 32, work 47)"),
      ("get a10", "found "),
      ("get a9", "found two  words"),
    ])
    expect run_command("delete db b") == printed("ok (quota 14, work 24)\n")
    expect run_command("get db b") == CommandResult { exit_code: 1 }
    expect run_command("scan db --from Z --before e")
      == printed("Z upper\na10 \na9 two  words\nc ccc\nd ddd\n")
    expect run_command("cap db 47") == failed(2, below_entry(48))
    expect run_command("init db") == failed(4, "the folder isn't empty")
    report = """
      cap 48, buffer 256, growth 2

      level  capacity  size  headroom  debt  boundary
          0       256   109       147     0  -
          1       512   192       211   144  a9
          2      1024    57       666     0  -

      debt: 144 bytes
      accepted: 20 writes, 358 bytes
      refused: 0 writes
      merge work: 330 bytes, at most 48 in one write
      idle work: 33 bytes

        write    size   quota    work  outcome
           18      16      32      34  ok (merged 16 for level 0, 18 for level 1)
           19      16      32      47  ok (merged 32 for level 0, 15 for level 1)
           20      13      14      24  ok (merged 24 for level 1)

      """
    expect run_command("report db --last 3") == printed(report)
  })
}
