// The command that drives the store.

import cli
import io
import system
import ./batch
import ./charge { Refusal }
import ./config { Cap, Config }
import ./entry { View }
import ./folders
import ./level
import ./merging
import ./report
import ./request
import ./store
import ./tree
import ./turns { Turn }

// All merging is a write's payment or a step. A write is only made again as a store is opened, for
// a chargeless journal (legacy.stet).
claim never uses level.Level.merge_slice except [tree.Tree.pay]
claim never uses tree.Tree.pay except [tree.Tree.write, tree.Tree.step, tree.Tree.redo]
claim never uses tree.Tree.write except [store.Store.write_into]
claim never uses tree.Tree.redo except [store.open]

// Only `merge` takes steps.
claim never uses tree.Tree.step except [store.Store.step]
claim never uses store.Store.step except [batch.run, merging.run]

// Only `cap` sets the cap.
claim never uses tree.Tree.set_cap except [store.Store.set_cap]
claim never uses store.Store.set_cap except [batch.run, set_cap]

// A path may come to lead to another store. So files are only reached through an open folder.
claim never uses files except [
  io.Folder.open_to_read,
  io.Folder.open_to_edit,
  io.Folder.open_or_create,
  io.Folder.stat,
  io.Folder.lock,
  io.Folder.list,
  io.Folder.list_names,
  io.Folder.read,
  io.Folder.save,
  io.Folder.remove,
  io.Folder.sync,
  io.Folder.open,
  io.Folder.open_to_write,
  io.File.lock,
  io.File.size,
  io.File.read_exact,
  io.File.write_at,
  io.File.resize,
  io.File.sync,
  system.OpenFile.read_exact,
  system.OpenFile.sync,
]

// A key-value store that spreads its merge work over its writes.
type Command =
  | init(dir: cli.File, Config)  // create a store in a new or empty folder
  | put(dir: cli.File, key: Key, value: Value)  // set a key's value
  | delete(dir: cli.File, key: Key)  // remove a key
  | get(dir: cli.File, key: Key)  // print a key's value
  | scan(dir: cli.File, Range)  // print keys and their values, in order
  | batch(dir: cli.File)  // serve lines of put, delete, get, merge and cap from standard input
  | merge(dir: cli.File, merging.Options)  // pay off the merge debt, without writing
  | cap(dir: cli.File, n: Cap)  // change the most merge work that one write may do, in bytes
  | report(dir: cli.File, Listing)  // show the merge debt, and what each write was charged

data Listing {
  last: Size?,  // list only the last N writes
}

data Range {
  from: Text = "",  // start at this key
  before: Text?,    // stop before this key
}

Command is cli.Cli
Range is cli.Cli { from as "--from KEY", before as "--before KEY" }
Listing is cli.Cli

type Key = Text where request.is_key(it.bytes), "has to be one word"
type Value = Text where request.is_value(it.bytes), "has to be one line"

table Exit     | code: u8 {
  done         | 0
  no_such_key  | 1
  bad_input    | 2
  refused      | 3
  store_failed | 4
}

// Only a write that might get in later counts as refused, so that a script can retry on that code.
fn exit_for(refusal: Refusal?) -> Exit {
  match refusal {
    none => :done
    some(:too_large(_)) => :bad_input
    some(:full(_)) => :refused
  }
}

fn raw(argument: Str) -> List<u8> { system.raw_name_bytes(argument) }

fn write(dir: Path, written: View) -> Exit {
  claim store.open.calls.size <= 1 and store.Store.write.calls.size <= 1
  claim never uses Stdout except [io.write_stdout]
  claim before io.write_stdout(_) {
    store.Store.write returned _
      and after store.Store.write(_, _) returned _ { store.Store.commit returned _ }
  }

  var opened = store.open(Turn.at(dir, :writing))
  charge = opened.write(written)
  opened.commit()
  var answer = List<u8>()
  report.add_answer(edit answer, report.Receipt.of(charge))
  io.write_stdout(answer)
  exit_for(charge.refusal)
}

fn get(dir: Path, key: [u8]) -> Exit {
  var opened = store.open(Turn.at(dir, :looking_up))
  value = opened.get(key) else return :no_such_key
  io.with_stdout(add => add(concat([value, "\n"])))
  :done
}

fn scan(dir: Path, range: Range) -> Exit {
  report.print_pairs(
    store.open(Turn.at(dir, :looking_up)),
    raw(range.from),
    range.before.map(key => raw(key)),
  )
  :done
}

fn run_batch(dir: Path) -> Exit {
  outcome = batch.run(dir)
  if outcome.bad_line is some(bad) {
    Log.line("paced: line {bad.number}: {bad.flaw.message()}")
    return :bad_input
  }

  if outcome.has_too_large { :bad_input } else if outcome.has_full { :refused } else { :done }
}

fn merge(dir: Path, options: merging.Options) -> Exit {
  io.write_stdout(report.step_answer(merging.run(Turn.at(dir, :writing), options)))
  :done
}

fn set_cap(dir: Path, cap: Cap) -> Exit {
  // It only answers once the new cap has been committed, and commits nothing after a refusal.
  claim never uses Stdout except [io.write_stdout]
  claim before io.write_stdout(_) {
    store.Store.set_cap(_, cap) returned :set(_)
      and after store.Store.set_cap(_, _) returned _ { store.Store.commit returned _ }
  }

  claim after store.Store.set_cap(_, _) returned :below_entry(_) { store.Store.commit never called }

  var opened = store.open(Turn.at(dir, :writing))
  match opened.set_cap(cap) {
    :set(was) => {
      opened.commit()
      io.write_stdout(report.cap_answer(cap, was))
      :done
    }
    :below_entry(largest) => {
      Log.line("paced: {report.cap_refusal(largest)}")
      :bad_input
    }
  }
}

fn print_report(dir: Path, listing: Listing) -> Exit {
  report.print(store.open(Turn.at(dir, :reading)), listing.last)
  :done
}

fn run(command: Command) -> Exit {
  // It only goes by the folder's name once, unless it then checks that it has found the same one.
  claim folders.open.calls.size + io.Folder.open_or_create.calls.size <= 1
  claim never uses io.Folder.open_to_read except [folders.open]
  claim never uses io.Folder.open_to_edit except [
    folders.open,
    folders.open_again,
    io.Folder.open_or_create,
  ]

  match command {
    :init(dir, config) => {
      store.create(io.Folder.open_or_create(dir.path()), config)
      :done
    }
    :put(dir, key, value) => write(dir.path(), View { key: raw(key), value: raw(value) })
    :delete(dir, key) => write(dir.path(), View { key: raw(key), value: none })
    :get(dir, key) => get(dir.path(), raw(key))
    :scan(dir, range) => scan(dir.path(), range)
    :batch(dir) => run_batch(dir.path())
    :merge(dir, options) => merge(dir.path(), options)
    :cap(dir, cap) => set_cap(dir.path(), cap)
    :report(dir, listing) => print_report(dir.path(), listing)
  }
}

fn is_help(argument: Str) -> Bool { argument is "-h" | "--help" }

// Help exits with 0, which a script would take for a saved write or a value. So a command that
// takes a key only gives it when that's all that it's asked.
fn has_stray_help(arguments: [Text], stop: cli.StopReason) -> Bool {
  ["put" | "delete" | "get", ..] = arguments else return false
  if arguments.size == 2 and is_help(arguments[1]) { return false }
  stop is :help or arguments[..arguments.find("--") else arguments.size].any(word => is_help(word))
}

fn main() -> u8 {
  command = cli.read<Command>("paced", prints_help: false) catch e {
    if not has_stray_help(Env.args().map(argument => "{argument}"), e.reason) {
      return cli.report(e)
    }

    return io.report(
      Exit.bad_input.code,
      "paced: to use -h or --help as a key or a value, put -- first",
    )
  }

  exit = run(command) catch e { return io.report(Exit.store_failed.code, "paced: {e}") }
  exit.code
}
