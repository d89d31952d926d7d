// These tests run the real main on a simulated machine. So do those in scenes/, which share the
// helpers here.

import server/scenarios {
  CommandResult, becomes_true, main_host, run_command, set_disk_fault, start_command, write_file,
}
import tasks

// Starting a scene.

// Runs a scene on a machine whose disk is empty.
pub fn with_machine(scene: fn()) { scenarios.run(main, autostart: false, () => scene()) }

// Runs a scene that starts with a tiny store in db, whose merges begin after a few writes.
pub fn with_store(scene: fn()) {
  with_machine(() => {
    expect run_command("init db --cap 32 --buffer 128 --growth 2") == CommandResult {}
    scene()
  })
}

// The usual buffer is too small for a round to go in a journal. With this one, a batch's second and
// third rounds do, and then a commit is due.
pub const journaling_buffer = 1536

pub fn with_deep_store(buffer: Int = 96, scene: fn()) {
  with_machine(() => {
    expect run_command("init db --cap 400 --buffer {buffer} --growth 2").exit_code == 0
    expect run_command("batch db", input: round_of_puts(0) + round_of_puts(1)).exit_code == 0
    scene()
  })
}

// Steps take no simulated time. So the disk holds this sweep up at the oldest table, and it then
// looks once for commands that are waiting. turns.tests has the look that makes the turnstile.
pub fn with_long_sweep(scene: concurrent fn(scenarios.HostProcess)) {
  with_machine(() => {
    input = List.filled_by(400, n => "put {(n * 37 % 401).zero_pad(3)} value\n").join("")
    for dir in ["db", "unbroken"] {
      _ = run_command("init {dir} --cap 400 --buffer 80 --growth 2")
      _ = run_command("batch {dir}", input: input)
    }

    write_file("db/.turnstile", "")
    tables = names_in("db").filter_map(name => (try name.strip_suffix(".table")).to_int())
    set_disk_fault(:stalled("db/{tables.min() else never}.table"))
    sweep = start_command("merge db --all")
    _ = tasks.sleep(10ms)
    _ = tasks.all(
      () => scene(sweep),
      () => {
        _ = tasks.sleep(60ms)
        set_disk_fault(:ok)
      },
    )
  })
}

// What commands print.

pub fn printed(text: Str) -> CommandResult { CommandResult { stdout: text } }

pub fn failed(exit_code: Int, message: Str) -> CommandResult {
  CommandResult { exit_code, stderr: "paced: {message}\n" }
}

pub const not_a_request = "expected put KEY VALUE, delete KEY, get KEY, merge, merge all or cap N"

pub fn cut_off(line: Int, answers: Str) -> CommandResult {
  message = "line {line}: it has no newline, so it may have been cut off"
  CommandResult { ..failed(2, message), stdout: answers }
}

pub fn below_entry(largest: Int) -> Text {
  "the cap can't be below {largest}, since the store holds an entry of that size to merge"
}

pub fn work_in(answer: Str) -> Int {
  answer.words().list()[2].trim_suffix(",").to_int() else never
}

// Making writes, and driving a batch.

// Each of these writes is 32 bytes.
pub fn put_numbered(n: Int) -> CommandResult {
  run_command("put db {n.zero_pad(2)} value-of-number-{n.zero_pad(2)}")
}

// Leaves level 0 with a debt of 64 bytes, which is two steps.
pub fn run_up_debt() {
  for n in 0..2 { _ = put_numbered(n) }
}

// Twelve keys are each overwritten, so that merges are under way at two levels.
pub fn round_of_puts(round: Int) -> Text {
  List.filled_by(12, n => "put {(n * 5 % 12).zero_pad(2)} round-{round}\n").join("")
}

// Each burst is too large for a journal, and for the batch to take it as all that there is to come.
pub fn burst(round: Int) -> Text {
  List.filled_by(90, n => "put {n % 30} {round}-{n}\n").join("")
}

// A round's gets make it too large to be answered by the thread that serves it.
fn round_with_gets(round: Int, gets: Int) -> Text { round_of_puts(round) + "get 05\n".repeat(gets) }

// Sends each round once the last has been answered. Returns how many were, before any failure.
pub fn answered_rounds(rounds: Int, gets: Int, preamble: Str = "") -> Int {
  process = start_command("batch db")
  process.type_text(preamble)
  for round in 0..rounds {
    process.type_text(round_with_gets(2 + round, gets))
    if not becomes_true(60s, () => process.stdout().count("\n") == (12 + gets) * (round + 1)) {
      return round
    }

    expect process.stdout().count("found round-{2 + round}\n") == gets
  }

  rounds
}

// Sends each line once the last has been answered, and returns the answers up to any failure.
pub fn answers_one_by_one(lines: [Text]) -> List<Text> {
  process = start_command("batch db")
  for count, line in lines {
    process.type_text("{line}\n")
    if not becomes_true(60s, () => process.stdout().count("\n") > count) { break }
  }

  process.stdout().lines().first_items(process.stdout().count("\n")).map(line => "{line}")
}

pub fn requests_of(exchanges: [(Text, Text)]) -> Text {
  exchanges.map(((request, _)) => "{request}\n").join("")
}

pub fn answers_of(exchanges: [(Text, Text)]) -> Text {
  exchanges.map(((_, answer)) => "{answer}\n").join("")
}

pub fn expect_batch(exchanges: [(Text, Text)]) {
  expect run_command("batch db", input: requests_of(exchanges)) == printed(answers_of(exchanges))
}

// Looking at a store.

pub const reads: List<Text> = ["scan db"]

pub fn reported_cap() -> Int {
  run_command("report db --last 0").stdout.cut(',').0.trim_prefix("cap ").to_int() else never
}

pub fn reported_idle_work() -> Int {
  (_, rest) = run_command("report db --last 0").stdout.cut_text("idle work: ")
  (rest?.cut(' ').0 else "0").to_int() else panic("it's a number")
}

pub fn disk_changes() -> Int { main_host().edit_disk(disk => disk.changes_tried) }

pub fn names_in(folder: Str) -> List<Text> {
  paths = main_host().edit_disk(disk => disk.files.keys())
  paths.filter_map(path => "{try path.strip_prefix("{folder}/")}")
}

// The plain commands, and their arguments.

test "a key can be set, read and removed" with scenarios {
  with_store(() => {
    expect run_command("put db k one") == printed("ok (quota 0, work 0)\n")
    expect run_command("get db k") == printed("one\n")
    expect run_command("delete db k") == printed("ok (quota 0, work 0)\n")
    expect run_command("get db k") == CommandResult { exit_code: 1 }
  })
}

test "a scan prints a range of keys in order" with scenarios {
  with_store(() => {
    for key in ["d", "b", "a", "e", "c"] { _ = run_command("put db {key} 'is {key}'") }
    _ = run_command("delete db c")
    expect run_command("scan db") == printed("a is a\nb is b\nd is d\ne is e\n")
    expect run_command("scan db --from b --before e") == printed("b is b\nd is d\n")
  })
}

test "a refused write isn't stored, and gets in when it's retried" with scenarios {
  with_store(() => {
    var n = 0, result = put_numbered(n)
    while result.exit_code == 0 {
      n += 1
      result = put_numbered(n)
    }

    expect result
      == CommandResult { exit_code: 3, stdout: "refused: level 0 is full (quota 32, work 32)\n" }
    expect run_command("get db {n.zero_pad(2)}").exit_code == 1
    while result.exit_code == 3 { result = put_numbered(n) }
    expect result.exit_code == 0
    expect run_command("get db {n.zero_pad(2)}").exit_code == 0
  })
}

test "mistakes have their own messages and exit codes" with scenarios {
  with_store(() => {
    expect run_command("get elsewhere k") == failed(4, "there's no store in that folder")
    expect run_command("init db") == failed(4, "the folder isn't empty")
    expect run_command("put db k {"x".repeat(20)}")
      == CommandResult { exit_code: 2, stdout: "refused: over 32 bytes (quota 0, work 0)\n" }
    expect run_command("put db 'two words' v").stderr.contains("has to be one word")
    expect run_command("put db k 'two\nlines'").stderr.contains("has to be one line")
    expect run_command("init other --growth 1").exit_code == 2
  })
}

test "a put whose value is -h fails, and says to put -- first" with scenarios {
  with_store(() => {
    expect run_command("put db k old") == printed("ok (quota 0, work 0)\n")
    result = run_command(each("put db k -h", "get db --help"))
    expect result.exit_code == 2 and result.stdout == "" and result.stderr.contains("put -- first")
    expect run_command("put db -- -h --help") == printed("ok (quota 0, work 0)\n")
    expect run_command("scan db") == printed("-h --help\nk old\n")
  })
}

const odd_words: List<Text> = ["db", "k", "-h", "--help", "--", "-x", "-hh", "help"]

// Every list of up to three of those.
fn each_argument_list() -> List<Text> { List.filled_by(each(0..=3), _ => copy each(odd_words)) }

test "whatever its arguments, a write or a get only exits with 0 if it's done, or for lone help"
    with scenarios {
  with_store(() => {
    (command, arguments) = (each("put", "delete", "get"), each_argument_list())
    before = disk_changes()
    result = run_command("{command} {arguments.join(" ")}")
    options = arguments.first_items(arguments.find("--") else arguments.size)
    if not options.any(word => word is "-h" | "--help") {
      is_written = disk_changes() > before
      expect (result.exit_code == 0) == is_written and result.stdout.starts_with("ok") == is_written
      return
    }

    expect disk_changes() == before
    if arguments.size == 1 {
      expect result.exit_code == 0 and result.stdout.starts_with("usage: paced {command} DIR")
    } else {
      expect result.exit_code == 2
        and result.stdout == ""
        and result.stderr.contains("put -- first")
    }
  })
}

test "the other commands give help among any arguments" with scenarios {
  with_store(() => {
    command = each("init", "scan", "batch", "merge", "cap", "report")
    result = run_command("{command} db {each("-h", "--help")}")
    expect result.exit_code == 0 and result.stdout.starts_with("usage: paced {command} ")
  })
}
