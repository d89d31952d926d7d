// Commands that run at the same time.

import tasks
import server/scenarios { check_concurrent, power_loss, run_command, start_command }
import /src/main {
  printed, put_numbered, reads, reported_cap, reported_idle_work, with_long_sweep, with_store,
  work_in,
}

table Concurrent | arguments: Str {
  put            | "put db 00 changed"
  other_put      | "put db 09 added"
  delete         | "delete db 00"
  get            | "get db 00"
  merge          | "merge db --all"
  cap            | "cap db 100"
  other_cap      | "cap db 40"
}

fn report_without_idle_work(dir: Str) -> Text {
  run_command("report {dir}").stdout.lines().filter(line => not line.starts_with("idle")).join("\n")
}

test "two commands at once act as if one ran after the other" (
  first: Concurrent,
  second: Concurrent,
) with scenarios {
  with_store(() => {
    for n in 0..3 { _ = put_numbered(n) }
    check_concurrent(first.arguments, second.arguments, reads, busy: ["in use"])
  })
}

test "a merge lets waiting commands in within a second, and carries on" with scenarios {
  with_long_sweep(sweep => {
    commands = each(["get db 000"], ["put db a 1"], ["put db a 1", "get db 000", "put db b 2"])
    waiting = commands.map(command => start_command(command))
    for _ in 0..200 {
      if waiting.any(process => process.exit_code() is none) { _ = tasks.sleep(5ms) }
    }

    expect waiting.all(process => process.exit_code() == 0)
    expect sweep.exit_code() is none
    expect sweep.wait_for_exit(60s) == 0
    expect sweep.stdout() == "done (work {reported_idle_work()}, debt 0)\n"
    expect run_command("scan db").stdout.count("\n")
      == 400 + commands.count(command => command.starts_with("put"))
  })
}

test "a merge that's kept out for 10 seconds gives up, and keeps its work" with scenarios {
  with_long_sweep(sweep => {
    batch = start_command("batch db")
    expect sweep.wait_for_exit(10s) is none and sweep.wait_for_exit(1s) == 4
    expect sweep.stdout() == "" and sweep.stderr().contains("in use")
    batch.close_input()
    expect batch.wait_for_exit(1s) == 0
    power_loss()
    kept = reported_idle_work()
    rest = work_in(run_command("merge db").stdout)
    expect kept > 0 and rest > 0
    expect kept + rest == work_in(run_command("merge unbroken --all").stdout)
  })
}

test "two merges at once share the work" with scenarios {
  with_long_sweep(sweep => {
    other = run_command("merge db")
    expect other.exit_code == 0 and sweep.wait_for_exit(60s) == 0
    expect work_in(other.stdout) > 0
    expect work_in(other.stdout) + work_in(sweep.stdout())
      == work_in(run_command("merge unbroken --all").stdout)
  })
}

test "a change of cap gets its turn during a merge, which keeps it and carries on" with scenarios {
  with_long_sweep(sweep => {
    expect run_command("cap db 20") == printed("cap 20 (was 400)\n")
    expect sweep.exit_code() is none and sweep.wait_for_exit(60s) == 0
    expect reported_cap() == 20
    expect sweep.stdout() == "done (work {reported_idle_work()}, debt 0)\n"

    // The cap affects when each merge begins, and so the total work, but not where it all ends up.
    _ = run_command("merge unbroken --all")
    _ = run_command("cap unbroken 20")
    expect report_without_idle_work("db") == report_without_idle_work("unbroken")
  })
}
