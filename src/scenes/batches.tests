// How a batch reads its lines, and when it answers them.

import server/scenarios { CommandResult, becomes_true, power_loss, run_command, start_command }
import /src/main {
  burst, cut_off, failed, journaling_buffer, not_a_request, printed, with_deep_store, with_store,
}

table Line  | text: Str {
  put       | "put user:1 ann\n"
  other_put | "put user:12 1000\r\n"
  delete    | "delete user:12\n"
  get       | "get user:12\n"
  cap       | "cap 160\n"
  empty     | "\r\n"
}

type Lines = List<Line> where it.size <= 6

test "a batch answers each line, and stops at one that isn't a request" with scenarios {
  with_store(() => {
    ok = "ok (quota 0, work 0)\n"
    expect run_command("batch db", input: "put a 1 2\r\nget a\n\ndelete a\nget a\nput b 3\n")
      == printed("{ok}found 1 2\n{ok}missing\n{ok}")
    expect run_command("batch db", input: "put c 4\nput d\nput e 5\n")
      == CommandResult { ..failed(2, "line 2: {not_a_request}"), stdout: ok }

    expect run_command("scan db") == printed("b 3\nc 4\n")
  })
}

test "a batch carries on after a refusal, and its exit code tells of it" with scenarios {
  with_store(() => {
    input =
      List.filled_by(12, n => "put {n.zero_pad(2)} value-of-number-{n.zero_pad(2)}\n").join("")
    expect run_command("batch db", input: input).exit_code == 3
    expect run_command("scan db").stdout.lines().map(line => line.first_bytes(2)).join(" ")
      == "00 01 02 03 04 05 06 07 11"
    expect run_command("batch db", input: "put k {"x".repeat(20)}\nget k\n") == CommandResult {
      exit_code: 2,
      stdout: "refused: over 32 bytes (quota 0, work 0)\nmissing\n",
    }
  })
}

test "a last line with no newline isn't carried out" with scenarios {
  with_store(() => {
    expect run_command("batch db", input: "put user:1 ann\nput balance 1000\nput balance 10")
      == cut_off(3, "ok (quota 0, work 0)\n".repeat(2))
    expect run_command("batch db", input: "\ndelete user:1") == cut_off(2, "")
    expect run_command("batch db", input: "") == CommandResult {}
    expect run_command("scan db") == printed("balance 1000\nuser:1 ann\n")
  })
}

test "wherever its input is cut, a batch does just what its whole lines ask" (
  lines: Lines,
  position: u8,
) with scenarios {
  input = lines.map(line => "{line.text}").join("")
  sent = input.first_bytes(Int(position) % (input.size + 1))
  whole = sent.first_bytes((sent.find_last('\n') else -1) + 1)
  with_store(() => {
    _ = run_command("init whole --cap 32 --buffer 128 --growth 2")
    wanted = run_command("batch whole", input: whole)
    result = run_command("batch db", input: sent)
    expect result
      == if sent == whole { wanted } else { cut_off(whole.count("\n") + 1, wanted.stdout) }
    for command in ["scan", "report"] {
      expect run_command("{command} db") == run_command("{command} whole")
    }
  })
}

test "a batch answers without waiting for more input, and its answer means saved" with scenarios {
  with_store(() => {
    process = start_command("batch db")
    process.type_text("put k v\n")
    expect becomes_true(1s, () => process.stdout() == "ok (quota 0, work 0)\n")
    expect run_command("get db k") == failed(4, "the store is in use by another command")
    power_loss()
    expect run_command("get db k") == printed("v\n")
  })
}

test "a burst that needs a commit is answered without waiting for more input" with scenarios {
  with_deep_store(journaling_buffer, () => {
    process = start_command("batch db")
    for round in 1..=3 {
      process.type_text("{burst(round)}get 29\n")
      expect becomes_true(1s, () => process.stdout().ends_with("found {round}-89\n"))
    }
  })
}
