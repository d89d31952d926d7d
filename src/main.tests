// These tests run the real main on a simulated machine. So do those in scenes/, which share the
// helpers here.

import sim
import server/scenarios {
  CommandResult, becomes_true, check_all_or_nothing, check_concurrent, main_host, power_loss,
  read_file_bytes, remove_file, run_command, set_disk_fault, start_command, write_file,
}
import tasks

// Runs a scene on a machine whose disk is empty.
pub fn with_machine(scene: fn()) { scenarios.run(main, autostart: false, () => scene()) }

// Runs a scene that starts with a tiny store in db, whose merges begin after a few writes.
pub fn with_store(scene: fn()) {
  with_machine(() => {
    expect run_command("init db --cap 32 --buffer 128 --growth 2") == CommandResult {}
    scene()
  })
}

pub fn printed(text: Str) -> CommandResult { CommandResult { stdout: text } }

pub fn failed(exit_code: Int, message: Str) -> CommandResult {
  CommandResult { exit_code, stderr: "paced: {message}\n" }
}

// Each of these writes is 32 bytes.
pub fn put_numbered(n: Int) -> CommandResult {
  run_command("put db {n.zero_pad(2)} value-of-number-{n.zero_pad(2)}")
}

test "a key can be set, read and removed" with scenarios {
  with_store(() => {
    expect run_command("put db k one") == printed("ok (quota 0, work 0)\n")
    expect run_command("get db k") == printed("one\n")
    expect run_command("delete db k") == printed("ok (quota 0, work 0)\n")
    expect run_command("get db k") == CommandResult { exit_code: 1 }
  })
}

test "a scan prints a range of keys in order" with scenarios {
  with_store(() => {
    for key in ["d", "b", "a", "e", "c"] { _ = run_command("put db {key} 'is {key}'") }
    _ = run_command("delete db c")
    expect run_command("scan db") == printed("a is a\nb is b\nd is d\ne is e\n")
    expect run_command("scan db --from b --before e") == printed("b is b\nd is d\n")
  })
}

test "a refused write isn't stored, and gets in when it's retried" with scenarios {
  with_store(() => {
    var n = 0, result = put_numbered(n)
    while result.exit_code == 0 {
      n += 1
      result = put_numbered(n)
    }

    expect result
      == CommandResult { exit_code: 3, stdout: "refused: level 0 is full (quota 32, work 32)\n" }
    expect run_command("get db {n.zero_pad(2)}").exit_code == 1
    while result.exit_code == 3 { result = put_numbered(n) }
    expect result.exit_code == 0
    expect run_command("get db {n.zero_pad(2)}").exit_code == 0
  })
}

pub const not_a_request = "expected put KEY VALUE, delete KEY, get KEY, merge, merge all or cap N"

test "a batch answers each line, and stops at one that isn't a request" with scenarios {
  with_store(() => {
    ok = "ok (quota 0, work 0)\n"
    expect run_command("batch db", input: "put a 1 2\r\nget a\n\ndelete a\nget a\nput b 3\n")
      == printed("{ok}found 1 2\n{ok}missing\n{ok}")
    expect run_command("batch db", input: "put c 4\nput d\nput e 5\n")
      == CommandResult { ..failed(2, "line 2: {not_a_request}"), stdout: ok }

    expect run_command("scan db") == printed("b 3\nc 4\n")
  })
}

fn cut_off(line: Int, answers: Str) -> CommandResult {
  message = "line {line}: it has no newline, so it may have been cut off"
  CommandResult { ..failed(2, message), stdout: answers }
}

test "a last line with no newline isn't carried out" with scenarios {
  with_store(() => {
    expect run_command("batch db", input: "put user:1 ann\nput balance 1000\nput balance 10")
      == cut_off(3, "ok (quota 0, work 0)\n".repeat(2))
    expect run_command("batch db", input: "\ndelete user:1") == cut_off(2, "")
    expect run_command("batch db", input: "") == CommandResult {}
    expect run_command("scan db") == printed("balance 1000\nuser:1 ann\n")
  })
}

table Line  | text: Str {
  put       | "put user:1 ann\n"
  other_put | "put user:12 1000\r\n"
  delete    | "delete user:12\n"
  get       | "get user:12\n"
  cap       | "cap 160\n"
  empty     | "\r\n"
}

type Lines = List<Line> where it.size <= 6

test "wherever its input is cut, a batch does just what its whole lines ask" (
  lines: Lines,
  position: u8,
) with scenarios {
  input = lines.map(line => "{line.text}").join("")
  sent = input.first_bytes(Int(position) % (input.size + 1))
  whole = sent.first_bytes((sent.find_last('\n') else -1) + 1)
  with_store(() => {
    _ = run_command("init whole --cap 32 --buffer 128 --growth 2")
    wanted = run_command("batch whole", input: whole)
    result = run_command("batch db", input: sent)
    expect result
      == if sent == whole { wanted } else { cut_off(whole.count("\n") + 1, wanted.stdout) }
    for command in ["scan", "report"] {
      expect run_command("{command} db") == run_command("{command} whole")
    }
  })
}

test "a batch carries on after a refusal, and its exit code tells of it" with scenarios {
  with_store(() => {
    input =
      List.filled_by(12, n => "put {n.zero_pad(2)} value-of-number-{n.zero_pad(2)}\n").join("")
    expect run_command("batch db", input: input).exit_code == 3
    expect run_command("scan db").stdout.lines().map(line => line.first_bytes(2)).join(" ")
      == "00 01 02 03 04 05 06 07 11"
    expect run_command("batch db", input: "put k {"x".repeat(20)}\nget k\n") == CommandResult {
      exit_code: 2,
      stdout: "refused: over 32 bytes (quota 0, work 0)\nmissing\n",
    }
  })
}

test "a batch answers without waiting for more input, and its answer means saved" with scenarios {
  with_store(() => {
    process = start_command("batch db")
    process.type_text("put k v\n")
    expect becomes_true(1s, () => process.stdout() == "ok (quota 0, work 0)\n")
    expect run_command("get db k") == failed(4, "the store is in use by another command")
    power_loss()
    expect run_command("get db k") == printed("v\n")
  })
}

test "the report shows the debt, each write's work and the refusals" with scenarios {
  with_store(() => {
    for n in 0..14 { _ = put_numbered(n) }
    _ = run_command("put db k {"x".repeat(20)}")
    report = """
      cap 32, buffer 128, growth 2

      level  capacity  size  headroom  debt  boundary
          0       128   128         0    64  05
          1       256   128         0   192  -
          2       512    64       192     0  -

      debt: 256 bytes
      accepted: 10 writes, 320 bytes
      refused: 5 writes
      merge work: 384 bytes, at most 32 in one write

        write    size   quota    work  outcome
            1      32       0       0  ok
            2      32       0       0  ok
            3      32      32      32  ok (merged 32 for level 0)
            4      32      32      32  ok (merged 32 for level 0)
            5      32      32      32  ok (merged 32 for level 0)
            6      32      32      32  ok (merged 32 for level 0)
            7      32      32      32  ok (merged 32 for level 0)
            8      32      32      32  ok (merged 32 for level 0)
            9      32      32      32  refused: level 0 is full (merged 32 for level 0)
           10      32      32      32  refused: level 0 is full (merged 32 for level 0)
           11      32      32      32  refused: level 1 is full (merged 32 for level 0)
           12      32      32      32  ok (merged 32 for level 1)
           13      32      32      32  refused: level 1 is full (merged 32 for level 0)
           14      32      32      32  ok (merged 32 for level 1)
           15      33       0       0  refused: over 32 bytes

      """
    expect run_command("report db") == printed(report)
    lines = report.lines()
    expect run_command("report db --last 2").stdout.lines()
      == lines[..lines.size - 15] + lines.last_items(2)
    expect run_command("report db --last 0").stdout.lines() == lines[..lines.size - 17]
  })
}

test "the report lists the latest writes that the store remembers, and totals them all"
    with scenarios {
  with_machine(() => {
    expect run_command("init db --cap 48 --buffer 128 --history 3") == CommandResult {}
    _ = run_command("batch db", input: "put user:1 ann\nput balance 1000\nput balance 10")
    input = """
      get balance
      get user:1
      put note far too long for this store
      put user:2 bob
      put user:3 cy
      put user:4 dee
      put a 1
      delete user:2
      put memo also too long for this store
      put b 2
      get balance
      """
    answers = """
      found 1000
      found ann
      refused: over 32 bytes (quota 0, work 0)
      ok (quota 0, work 0)
      ok (quota 21, work 23)
      ok (quota 22, work 21)
      ok (quota 14, work 21)
      ok (quota 0, work 0)
      refused: over 32 bytes (quota 0, work 0)
      ok (quota 36, work 37)

      """
    expect run_command("batch db", input: input) == cut_off(11, answers)

    report = """
      cap 48, buffer 128, growth 4

      level  capacity  size  headroom  debt  boundary
          0       128    73        55   101  balance
          1       512    79       360     0  -

      debt: 101 bytes
      accepted: 8 writes, 152 bytes
      refused: 2 writes
      merge work: 102 bytes, at most 37 in one write

        write    size   quota    work  outcome
            8      18       0       0  ok
            9      44       0       0  refused: over 32 bytes
           10      14      36      37  ok (merged 37 for level 0)

      """
    expect run_command("report db") == printed(report)
    expect run_command("report db --last 5") == printed(report)
    lines = report.lines()
    expect run_command("report db --last 1").stdout.lines() == lines[..12] + lines[14..]
  })
}

test "a store may remember from no writes to a billion" with scenarios {
  with_machine(() => {
    for length in ["1000000001", "-1", "1.5", "many"] {
      result = run_command("init db --history {length}")
      expect result.exit_code == 2 and result.stderr.contains("--history")
    }

    length = each(0, 1_000_000_000)
    expect run_command("init db --history {length}") == CommandResult {}
    _ = run_command("put db k v")
    report = run_command("report db --last 1").stdout
    expect report.contains("accepted: 1 write,") and report.contains("outcome") == (length > 0)
  })
}

test "mistakes have their own messages and exit codes" with scenarios {
  with_store(() => {
    expect run_command("get elsewhere k") == failed(4, "there's no store in that folder")
    expect run_command("init db") == failed(4, "the folder isn't empty")
    expect run_command("put db k {"x".repeat(20)}")
      == CommandResult { exit_code: 2, stdout: "refused: over 32 bytes (quota 0, work 0)\n" }
    expect run_command("put db 'two words' v").stderr.contains("has to be one word")
    expect run_command("put db k 'two\nlines'").stderr.contains("has to be one line")
    expect run_command("init other --growth 1").exit_code == 2
  })
}

table Concurrent | arguments: Str {
  put            | "put db 00 changed"
  other_put      | "put db 09 added"
  delete         | "delete db 00"
  get            | "get db 00"
  merge          | "merge db --all"
  cap            | "cap db 100"
  other_cap      | "cap db 40"
}

const reads: List<Text> = ["scan db"]

test "two commands at once act as if one ran after the other" (
  first: Concurrent,
  second: Concurrent,
) with scenarios {
  with_store(() => {
    for n in 0..3 { _ = put_numbered(n) }
    check_concurrent(first.arguments, second.arguments, reads, busy: ["in use"])
  })
}

test "whatever fails, a write that ends a merge is all or nothing" with scenarios {
  with_store(() => {
    for n in 0..3 { _ = put_numbered(n) }
    check_all_or_nothing("put db 00 a-different-value!", reads: reads)
  })
}

test "whatever fails, a store is created whole or not at all" with scenarios {
  with_machine(() => check_all_or_nothing("init db", reads: ["scan db"]))
}

// Twelve keys are each overwritten, so that merges are under way at two levels.
fn round_of_puts(round: Int) -> Text {
  List.filled_by(12, n => "put {(n * 5 % 12).zero_pad(2)} round-{round}\n").join("")
}

// The usual buffer is too small for a round to go in a journal. With this one, a batch's second and
// third rounds do, and then a commit is due.
pub const journaling_buffer = 1536

pub fn with_deep_store(buffer: Int = 96, scene: fn()) {
  with_machine(() => {
    expect run_command("init db --cap 400 --buffer {buffer} --growth 2").exit_code == 0
    expect run_command("batch db", input: round_of_puts(0) + round_of_puts(1)).exit_code == 0
    scene()
  })
}

test "whatever fails, a group of writes and its merges are all or nothing" with scenarios {
  with_deep_store(() => {
    check_all_or_nothing(
      "batch db",
      input: "delete 05\n{round_of_puts(2)}delete 07\n",
      reads: reads,
    )
  })
}

test "whatever fails, an answered write is kept, and the merges go on afterwards" with scenarios {
  with_deep_store(() => {
    answer = simulate(() => run_command("put db 03 during")).stdout
    expect run_command("put db 04 after").exit_code == 0
    power_loss()
    expect run_command("get db 04") == printed("after\n")
    survivor = run_command("get db 03").stdout
    expect survivor == "during\n" or (survivor == "round-1\n" and answer.is_empty())

    expect run_command("batch db", input: round_of_puts(2)).exit_code == 0
    expect run_command("scan db").stdout.count("round-2") == 12
  })
}

// A round's gets make it too large to be answered by the thread that serves it.
fn round_with_gets(round: Int, gets: Int) -> Text { round_of_puts(round) + "get 05\n".repeat(gets) }

// Sends each round once the last has been answered. Returns how many were, before any failure.
fn answered_rounds(rounds: Int, gets: Int, preamble: Str = "") -> Int {
  process = start_command("batch db")
  process.type_text(preamble)
  for round in 0..rounds {
    process.type_text(round_with_gets(2 + round, gets))
    if not becomes_true(60s, () => process.stdout().count("\n") == (12 + gets) * (round + 1)) {
      return round
    }

    expect process.stdout().count("found round-{2 + round}\n") == gets
  }

  rounds
}

// A report and a writer each recover the journal's writes, and have to agree with the scan.
fn expect_recovery_agrees(scanned: Str, writes: Int) {
  expect run_command("report db --last 0").stdout.contains("accepted: {writes} writes")
  expect run_command("put db zz after").exit_code == 0
  expect run_command("scan db").stdout == "{scanned}zz after\n"
}

fn expect_rounds_kept(answered: Int) {
  power_loss()
  kept = run_command("scan db").stdout
  expect kept.count("round-{1 + answered}") == 12 or kept.count("round-{2 + answered}") == 12

  writes = if kept.contains("round-{1 + answered}") {
    24 + 12 * answered
  } else {
    36 + 12 * answered
  }

  expect_recovery_agrees(kept, writes)
}

test "answered groups survive a power loss, as one journal follows another" with scenarios {
  rounds = each(2, 11, 12, 25)
  gets = each(1, 100)
  with_deep_store(each(96, journaling_buffer), () => {
    expect answered_rounds(rounds, gets) == rounds
    expect_rounds_kept(rounds)
  })
}

// A simulation may hand over the first 200 bytes one at a time. If those are empty lines, each
// round is still one group.
const empty_lines = "\n".repeat(200)

test "whatever fails, a batch's answered groups are kept, and the rest are all or nothing"
    with scenarios {
  gets = each(1, 100)
  with_deep_store(
    each(96, journaling_buffer),
    () => expect_rounds_kept(simulate(() => answered_rounds(3, gets, empty_lines))),
  )
}

// The store has the answered rounds, and then just the first so many writes of the next.
fn expect_no_gaps(answered: Int) {
  power_loss()
  kept = run_command("scan db").stdout
  count = kept.count("round-{2 + answered}")
  puts = round_of_puts(2 + answered).lines()[..count] + round_of_puts(1 + answered).lines()[count..]
  expect kept.lines().map(pair => "put {pair}") == puts.map(line => "{line}").sorted()

  expect_recovery_agrees(kept, writes: 24 + 12 * answered + count)
}

test "however a batch's input is split, a failure keeps its writes in order, with no gaps"
    with scenarios {
  gets = each(1, 100)
  with_deep_store(
    each(96, journaling_buffer),
    () => expect_no_gaps(simulate(() => answered_rounds(3, gets))),
  )
}

test "a round that arrives in pieces may be kept in part" with scenarios {
  faults = "short_reads(stdin, 1), error(Stdout.write_unbuffered, 1, failed(other))"
  with_deep_store(() => {
    expect_no_gaps(simulate(replay: faults, () => answered_rounds(3, 100)))
    expect run_command("scan db").stdout.count("round-2") == 1
  })
}

// Each burst is too large for a journal, and for the batch to take it as all that there is to come.
fn burst(round: Int) -> Text {
  List.filled_by(90, n => "put {n % 30} {round}-{n}\n").join("")
}

// The quota and the work of each write, as its answer would give them.
fn reported_answers() -> List<Text> {
  rows = run_command("report db").stdout.lines().filter(line => line.contains("  ok"))
  rows.map(row => "ok (quota {row.words().list()[2]}, work {row.words().list()[3]})")
}

test "a burst that needs a commit is answered without waiting for more input" with scenarios {
  with_deep_store(journaling_buffer, () => {
    process = start_command("batch db")
    for round in 1..=3 {
      process.type_text("{burst(round)}get 29\n")
      expect becomes_true(1s, () => process.stdout().ends_with("found {round}-89\n"))
    }
  })
}

test "whatever fails, writes that are sent without waiting keep their answers" with scenarios {
  with_deep_store(journaling_buffer, () => {
    earlier = reported_answers()
    groups = [round_of_puts(2), burst(3), round_of_puts(4), burst(5), round_of_puts(6)]
    pause = each(2ms, 25ms)
    printed = simulate(() => {
      process = start_command("batch db")
      for group in groups {
        process.type_text(group)
        _ = tasks.sleep(pause)
      }

      _ = becomes_true(60s, () => process.stdout().count("\n") == 216)
      process.stdout()
    })

    power_loss()
    answers = printed.lines().first_items(printed.count("\n")).map(line => "{line}")
    reported = reported_answers()
    expect reported.first_items(earlier.size + answers.size) == earlier + answers

    // The store has just the writes that the report lists.
    sent = round_of_puts(0) + round_of_puts(1) + groups.join("")
    _ = run_command("init unbroken")
    _ = run_command("batch unbroken", input: sent.lines()[..reported.size].join("\n") + "\n")
    expect run_command("scan db") == run_command("scan unbroken")
  })
}

// Leaves level 0 with a debt of 64 bytes, which is two steps.
pub fn run_up_debt() {
  for n in 0..2 { _ = put_numbered(n) }
}

// Sends each line once the last has been answered, and returns the answers up to any failure.
pub fn answers_one_by_one(lines: [Text]) -> List<Text> {
  process = start_command("batch db")
  for count, line in lines {
    process.type_text("{line}\n")
    if not becomes_true(60s, () => process.stdout().count("\n") > count) { break }
  }

  process.stdout().lines().first_items(process.stdout().count("\n")).map(line => "{line}")
}

pub fn work_in(answer: Str) -> Int {
  answer.words().list()[2].trim_suffix(",").to_int() else never
}

pub fn reported_idle_work() -> Int {
  (_, rest) = run_command("report db --last 0").stdout.cut_text("idle work: ")
  (rest?.cut(' ').0 else "0").to_int() else panic("it's a number")
}

pub fn requests_of(exchanges: [(Text, Text)]) -> Text {
  exchanges.map(((request, _)) => "{request}\n").join("")
}

pub fn answers_of(exchanges: [(Text, Text)]) -> Text {
  exchanges.map(((_, answer)) => "{answer}\n").join("")
}

pub fn expect_batch(exchanges: [(Text, Text)]) {
  expect run_command("batch db", input: requests_of(exchanges)) == printed(answers_of(exchanges))
}

pub fn disk_changes() -> Int { main_host().edit_disk(disk => disk.changes_tried) }

// Steps take no simulated time. So the disk holds this sweep up at the oldest table, and it then
// looks once for commands that are waiting. turns.tests has the look that makes the turnstile.
pub fn with_long_sweep(scene: concurrent fn(scenarios.HostProcess)) {
  with_machine(() => {
    input = List.filled_by(400, n => "put {(n * 37 % 401).zero_pad(3)} value\n").join("")
    for dir in ["db", "unbroken"] {
      _ = run_command("init {dir} --cap 400 --buffer 80 --growth 2")
      _ = run_command("batch {dir}", input: input)
    }

    write_file("db/.turnstile", "")
    tables = names_in("db").filter_map(name => (try name.strip_suffix(".table")).to_int())
    set_disk_fault(:stalled("db/{tables.min() else never}.table"))
    sweep = start_command("merge db --all")
    _ = tasks.sleep(10ms)
    _ = tasks.all(
      () => scene(sweep),
      () => {
        _ = tasks.sleep(60ms)
        set_disk_fault(:ok)
      },
    )
  })
}

test "a merge lets waiting commands in within a second, and carries on" with scenarios {
  with_long_sweep(sweep => {
    commands = each(["get db 000"], ["put db a 1"], ["put db a 1", "get db 000", "put db b 2"])
    waiting = commands.map(command => start_command(command))
    for _ in 0..200 {
      if waiting.any(process => process.exit_code() is none) { _ = tasks.sleep(5ms) }
    }

    expect waiting.all(process => process.exit_code() == 0)
    expect sweep.exit_code() is none
    expect sweep.wait_for_exit(60s) == 0
    expect sweep.stdout() == "done (work {reported_idle_work()}, debt 0)\n"
    expect run_command("scan db").stdout.count("\n")
      == 400 + commands.count(command => command.starts_with("put"))
  })
}

test "a merge that's kept out for 10 seconds gives up, and keeps its work" with scenarios {
  with_long_sweep(sweep => {
    batch = start_command("batch db")
    expect sweep.wait_for_exit(10s) is none and sweep.wait_for_exit(1s) == 4
    expect sweep.stdout() == "" and sweep.stderr().contains("in use")
    batch.close_input()
    expect batch.wait_for_exit(1s) == 0
    power_loss()
    kept = reported_idle_work()
    rest = work_in(run_command("merge db").stdout)
    expect kept > 0 and rest > 0
    expect kept + rest == work_in(run_command("merge unbroken --all").stdout)
  })
}

test "two merges at once share the work" with scenarios {
  with_long_sweep(sweep => {
    other = run_command("merge db")
    expect other.exit_code == 0 and sweep.wait_for_exit(60s) == 0
    expect work_in(other.stdout) > 0
    expect work_in(other.stdout) + work_in(sweep.stdout())
      == work_in(run_command("merge unbroken --all").stdout)
  })
}

pub fn names_in(folder: Str) -> List<Text> {
  paths = main_host().edit_disk(disk => disk.files.keys())
  paths.filter_map(path => "{try path.strip_prefix("{folder}/")}")
}

pub fn below_entry(largest: Int) -> Text {
  "the cap can't be below {largest}, since the store holds an entry of that size to merge"
}

pub fn reported_cap() -> Int {
  run_command("report db --last 0").stdout.cut(',').0.trim_prefix("cap ").to_int() else never
}

fn report_without_idle_work(dir: Str) -> Text {
  run_command("report {dir}").stdout.lines().filter(line => not line.starts_with("idle")).join("\n")
}

test "a change of cap gets its turn during a merge, which keeps it and carries on" with scenarios {
  with_long_sweep(sweep => {
    expect run_command("cap db 20") == printed("cap 20 (was 400)\n")
    expect sweep.exit_code() is none and sweep.wait_for_exit(60s) == 0
    expect reported_cap() == 20
    expect sweep.stdout() == "done (work {reported_idle_work()}, debt 0)\n"

    // The cap affects when each merge begins, and so the total work, but not where it all ends up.
    _ = run_command("merge unbroken --all")
    _ = run_command("cap unbroken 20")
    expect report_without_idle_work("db") == report_without_idle_work("unbroken")
  })
}

// Moves the store in db to `moved`, and gives its name to the one in `other`.
fn replace_folder() {
  main_host().run_function(() => {
    io.rename("db", "moved")
    io.rename("other", "db")
  })
}

test "a batch keeps to the store that it opened, when another takes its name" with scenarios {
  with_store(() => {
    _ = run_command("init other")
    _ = run_command("put other theirs 1")
    batch = start_command("batch db")
    _ = tasks.sleep(500ms)
    replace_folder()
    batch.type_text("put k v\n")
    batch.close_input()
    expect batch.wait_for_exit(1s) == 0 and batch.stdout() == "ok (quota 0, work 0)\n"
    expect run_command("scan db") == printed("theirs 1\n")
    expect run_command("scan moved") == printed("k v\n")
  })
}

fn files_in(folder: Str) -> Map<Text, List<u8>> {
  Map.of(names_in(folder), name => {
    (copy name, read_file_bytes("{folder}/{name}") else panic("it was just listed"))
  })
}

const on_a_store: List<Text> = [
  "put DIR k v", "delete DIR 05", "get DIR 05", "scan DIR", "batch DIR", "merge DIR --all",
  "cap DIR 21", "report DIR",
]

// No command here takes this many.
const max_file_operations = 150

test "wherever another store takes its name, a command does just as it would have" with scenarios {
  with_machine(() => {
    for (dir, round) in [("db", 0), ("unbroken", 0), ("other", 1)] {
      _ = run_command("init {dir} --cap 400 --buffer 96 --growth 2")
      _ = run_command("batch {dir}", input: round_of_puts(round))
    }

    (command, input) = (each(on_a_store), "get 05\n{round_of_puts(2)}merge\n")
    wanted = run_command(command.replace("DIR", "unbroken"), input: input)
    (ours, theirs) = (files_in("db"), files_in("other"))

    // The first operation opens the store.
    operation = each(2..=max_file_operations)
    (result, replaced) = sim.pause_at_file_operation(
      operation,
      1m,
      () => run_command(command.replace("DIR", "db"), input: input),
      _ => replace_folder(),
    )

    if replaced is none { return }
    expect operation < max_file_operations and not theirs.is_empty()
    expect files_in("db") == theirs

    // A batch opens the folder again in its third, and gives up if it has been replaced by then.
    if command == "batch DIR" and operation <= 3 {
      expect result == failed(4, "the folder was replaced as it was being opened")
      expect files_in("moved") == ours
      return
    }

    expect result == wanted
    for read in ["scan", "report"] {
      expect run_command("{read} moved") == run_command("{read} unbroken")
    }
  })
}

test "a merge that has let a command in comes back to the store that it opened" with scenarios {
  with_long_sweep(sweep => {
    _ = run_command("init other")
    _ = run_command("put other theirs 1")
    theirs = files_in("other")
    batch = start_command("batch db")
    batch.type_text("get 000\n")
    expect becomes_true(1s, () => batch.stdout() == "found value\n")
    expect sweep.exit_code() is none
    replace_folder()
    batch.close_input()
    expect sweep.wait_for_exit(60s) == 0
    expect sweep.stdout() == run_command("merge unbroken --all").stdout
    expect files_in("db") == theirs
  })
}

test "a put whose value is -h fails, and says to put -- first" with scenarios {
  with_store(() => {
    expect run_command("put db k old") == printed("ok (quota 0, work 0)\n")
    result = run_command(each("put db k -h", "get db --help"))
    expect result.exit_code == 2 and result.stdout == "" and result.stderr.contains("put -- first")
    expect run_command("put db -- -h --help") == printed("ok (quota 0, work 0)\n")
    expect run_command("scan db") == printed("-h --help\nk old\n")
  })
}

const odd_words: List<Text> = ["db", "k", "-h", "--help", "--", "-x", "-hh", "help"]

// Every list of up to three of those.
fn each_argument_list() -> List<Text> { List.filled_by(each(0..=3), _ => copy each(odd_words)) }

test "whatever its arguments, a write or a get only exits with 0 if it's done, or for lone help"
    with scenarios {
  with_store(() => {
    (command, arguments) = (each("put", "delete", "get"), each_argument_list())
    before = disk_changes()
    result = run_command("{command} {arguments.join(" ")}")
    options = arguments.first_items(arguments.find("--") else arguments.size)
    if not options.any(word => word is "-h" | "--help") {
      is_written = disk_changes() > before
      expect (result.exit_code == 0) == is_written and result.stdout.starts_with("ok") == is_written
      return
    }

    expect disk_changes() == before
    if arguments.size == 1 {
      expect result.exit_code == 0 and result.stdout.starts_with("usage: paced {command} DIR")
    } else {
      expect result.exit_code == 2
        and result.stdout == ""
        and result.stderr.contains("put -- first")
    }
  })
}

test "the other commands give help among any arguments" with scenarios {
  with_store(() => {
    command = each("init", "scan", "batch", "merge", "cap", "report")
    result = run_command("{command} db {each("-h", "--help")}")
    expect result.exit_code == 0 and result.stdout.starts_with("usage: paced {command} ")
  })
}

const lost_manifest = "the store is damaged: its manifest is missing"

test "a store that has lost its manifest is called damaged" with scenarios {
  with_machine(() => {
    for name in ["1.log", "2.table", "history"] { write_file("db/{name}", "x") }
    expect run_command("put db k v") == failed(4, lost_manifest)
    for name in ["notes.txt", "old.log"] { write_file("mine/{name}", "mine\n") }
    expect run_command("get mine k") == failed(4, "there's no store in that folder")
  })
}

test "whichever of its files a store has lost, no command says that there's none" with scenarios {
  with_deep_store(() => {
    // A killed batch leaves journals too.
    expect answered_rounds(1, gets: 1) == 1
    power_loss()
    names = names_in("db")
    name = each(names)
    lost = if each(false, true) { names.filter(other => other != name) } else { [name] }
    for gone in lost { remove_file("db/{gone}") }

    before = files_in("db")
    result = run_command(each(on_a_store).replace("DIR", "db"), input: "put k v\n")
    expect not result.stderr.contains("no store")
    if lost.has("manifest") {
      expect result == failed(4, lost_manifest) and files_in("db") == before
    }
  })
}

test "a folder with no manifest is a damaged store just if a file has one of a store's names"
    with scenarios {
  with_machine(() => {
    ours: List<Text> = ["7.table", "7.log", "7.journal", "7.history", "history"]
    others: List<Text> = ["07.table", "7.log.bak", "old.history", ".turnstile", "history/notes"]
    name = each(ours + others)
    write_file("db/{name}", "x")
    expect run_command(each(on_a_store).replace("DIR", "db"))
      == failed(4, if ours.has(name) { lost_manifest } else { "there's no store in that folder" })
    expect names_in("db") == [name]
  })
}

test "after a sweep's early merge, each answer, the scan and the report are exact" with scenarios {
  with_machine(() => {
    expect run_command("init db --cap 48 --buffer 256 --growth 2") == CommandResult {}
    expect_batch([
      ("put a10 ", "ok (quota 0, work 0)"),
      ("put a9 two  words", "ok (quota 0, work 0)"),
      ("put Z upper", "ok (quota 0, work 0)"),
      ("put l {"x".repeat(35)}", "ok (quota 0, work 0)"),
      ("put t ttt", "ok (quota 0, work 0)"),
      ("merge all", "more (work 33, debt 88)"),
      ("put b bbb", "ok (quota 11, work 24)"),
      ("put s sss", "ok (quota 11, work 0)"),
      ("put f fff", "ok (quota 11, work 48)"),
      ("put d ddd", "ok (quota 11, work 0)"),
      ("put j jjj", "ok (quota 11, work 0)"),
      ("put k kkk", "ok (quota 11, work 0)"),
      ("put e eee", "ok (quota 11, work 16)"),
      ("put g ggg", "ok (quota 0, work 0)"),
      ("put v vvv", "ok (quota 32, work 33)"),
      ("put c ccc", "ok (quota 31, work 40)"),
      ("put w www", "ok (quota 31, work 32)"),
      ("put p ppp", "ok (quota 31, work 32)"),
      ("put r rrr", "ok (quota 32, work 34)"),
      ("put u uuu", "ok (quota 32, work 47)"),
      ("get a10", "found "),
      ("get a9", "found two  words"),
    ])
    expect run_command("delete db b") == printed("ok (quota 14, work 24)\n")
    expect run_command("get db b") == CommandResult { exit_code: 1 }
    expect run_command("scan db --from Z --before e")
      == printed("Z upper\na10 \na9 two  words\nc ccc\nd ddd\n")
    expect run_command("cap db 47") == failed(2, below_entry(48))
    expect run_command("init db") == failed(4, "the folder isn't empty")
    report = """
      cap 48, buffer 256, growth 2

      level  capacity  size  headroom  debt  boundary
          0       256   109       147     0  -
          1       512   192       211   144  a9
          2      1024    57       666     0  -

      debt: 144 bytes
      accepted: 20 writes, 358 bytes
      refused: 0 writes
      merge work: 330 bytes, at most 48 in one write
      idle work: 33 bytes

        write    size   quota    work  outcome
           18      16      32      34  ok (merged 16 for level 0, 18 for level 1)
           19      16      32      47  ok (merged 32 for level 0, 15 for level 1)
           20      13      14      24  ok (merged 24 for level 1)

      """
    expect run_command("report db --last 3") == printed(report)
  })
}
