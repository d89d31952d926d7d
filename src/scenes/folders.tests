// A store whose folder is moved or replaced, or has lost its manifest.

import io
import sim
import server/scenarios {
  becomes_true, main_host, power_loss, read_file_bytes, remove_file, run_command, start_command,
  write_file,
}
import tasks
import /src/main {
  answered_rounds, failed, names_in, printed, round_of_puts, with_deep_store, with_long_sweep,
  with_machine, with_store,
}

const on_a_store: List<Text> = [
  "put DIR k v", "delete DIR 05", "get DIR 05", "scan DIR", "batch DIR", "merge DIR --all",
  "cap DIR 21", "report DIR",
]

// No command here takes this many.
const max_file_operations = 150

const lost_manifest = "the store is damaged: its manifest is missing"

// Moves the store in db to `moved`, and gives its name to the one in `other`.
fn replace_folder() {
  main_host().run_function(() => {
    io.rename("db", "moved")
    io.rename("other", "db")
  })
}

fn files_in(folder: Str) -> Map<Text, List<u8>> {
  Map.of(names_in(folder), name => {
    (copy name, read_file_bytes("{folder}/{name}") else panic("it was just listed"))
  })
}

test "a batch keeps to the store that it opened, when another takes its name" with scenarios {
  with_store(() => {
    _ = run_command("init other")
    _ = run_command("put other theirs 1")
    batch = start_command("batch db")
    _ = tasks.sleep(500ms)
    replace_folder()
    batch.type_text("put k v\n")
    batch.close_input()
    expect batch.wait_for_exit(1s) == 0 and batch.stdout() == "ok (quota 0, work 0)\n"
    expect run_command("scan db") == printed("theirs 1\n")
    expect run_command("scan moved") == printed("k v\n")
  })
}

test "wherever another store takes its name, a command does just as it would have" with scenarios {
  with_machine(() => {
    for (dir, round) in [("db", 0), ("unbroken", 0), ("other", 1)] {
      _ = run_command("init {dir} --cap 400 --buffer 96 --growth 2")
      _ = run_command("batch {dir}", input: round_of_puts(round))
    }

    (command, input) = (each(on_a_store), "get 05\n{round_of_puts(2)}merge\n")
    wanted = run_command(command.replace("DIR", "unbroken"), input: input)
    (ours, theirs) = (files_in("db"), files_in("other"))

    // The first operation opens the store.
    operation = each(2..=max_file_operations)
    (result, replaced) = sim.pause_at_file_operation(
      operation,
      1m,
      () => run_command(command.replace("DIR", "db"), input: input),
      _ => replace_folder(),
    )

    if replaced is none { return }
    expect operation < max_file_operations and not theirs.is_empty()
    expect files_in("db") == theirs

    // A batch opens the folder again in its third, and gives up if it has been replaced by then.
    if command == "batch DIR" and operation <= 3 {
      expect result == failed(4, "the folder was replaced as it was being opened")
      expect files_in("moved") == ours
      return
    }

    expect result == wanted
    for read in ["scan", "report"] {
      expect run_command("{read} moved") == run_command("{read} unbroken")
    }
  })
}

test "a merge that has let a command in comes back to the store that it opened" with scenarios {
  with_long_sweep(sweep => {
    _ = run_command("init other")
    _ = run_command("put other theirs 1")
    theirs = files_in("other")
    batch = start_command("batch db")
    batch.type_text("get 000\n")
    expect becomes_true(1s, () => batch.stdout() == "found value\n")
    expect sweep.exit_code() is none
    replace_folder()
    batch.close_input()
    expect sweep.wait_for_exit(60s) == 0
    expect sweep.stdout() == run_command("merge unbroken --all").stdout
    expect files_in("db") == theirs
  })
}

test "a store that has lost its manifest is called damaged" with scenarios {
  with_machine(() => {
    for name in ["1.log", "2.table", "history"] { write_file("db/{name}", "x") }
    expect run_command("put db k v") == failed(4, lost_manifest)
    for name in ["notes.txt", "old.log"] { write_file("mine/{name}", "mine\n") }
    expect run_command("get mine k") == failed(4, "there's no store in that folder")
  })
}

test "whichever of its files a store has lost, no command says that there's none" with scenarios {
  with_deep_store(() => {
    // A killed batch leaves journals too.
    expect answered_rounds(1, gets: 1) == 1
    power_loss()
    names = names_in("db")
    name = each(names)
    lost = if each(false, true) { names.filter(other => other != name) } else { [name] }
    for gone in lost { remove_file("db/{gone}") }

    before = files_in("db")
    result = run_command(each(on_a_store).replace("DIR", "db"), input: "put k v\n")
    expect not result.stderr.contains("no store")
    if lost.has("manifest") {
      expect result == failed(4, lost_manifest) and files_in("db") == before
    }
  })
}

test "a folder with no manifest is a damaged store just if a file has one of a store's names"
    with scenarios {
  with_machine(() => {
    ours: List<Text> = ["7.table", "7.log", "7.journal", "7.history", "history"]
    others: List<Text> = ["07.table", "7.log.bak", "old.history", ".turnstile", "history/notes"]
    name = each(ours + others)
    write_file("db/{name}", "x")
    expect run_command(each(on_a_store).replace("DIR", "db"))
      == failed(4, if ours.has(name) { lost_manifest } else { "there's no store in that folder" })
    expect names_in("db") == [name]
  })
}
