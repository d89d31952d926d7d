// What the report shows.

import server/scenarios { CommandResult, run_command }
import /src/main {
  below_entry, cut_off, expect_batch, failed, printed, put_numbered, with_machine, with_store,
}

test "the report shows the debt, each write's work and the refusals" with scenarios {
  with_store(() => {
    for n in 0..14 { _ = put_numbered(n) }
    _ = run_command("put db k {"x".repeat(20)}")
    report = """
      cap 32, buffer 128, growth 2

      level  capacity  size  headroom  debt  boundary
          0       128   128         0    64  05
          1       256   128         0   192  -
          2       512    64       192     0  -

      debt: 256 bytes
      accepted: 10 writes, 320 bytes
      refused: 5 writes
      merge work: 384 bytes, at most 32 in one write

        write    size   quota    work  outcome
            1      32       0       0  ok
            2      32       0       0  ok
            3      32      32      32  ok (merged 32 for level 0)
            4      32      32      32  ok (merged 32 for level 0)
            5      32      32      32  ok (merged 32 for level 0)
            6      32      32      32  ok (merged 32 for level 0)
            7      32      32      32  ok (merged 32 for level 0)
            8      32      32      32  ok (merged 32 for level 0)
            9      32      32      32  refused: level 0 is full (merged 32 for level 0)
           10      32      32      32  refused: level 0 is full (merged 32 for level 0)
           11      32      32      32  refused: level 1 is full (merged 32 for level 0)
           12      32      32      32  ok (merged 32 for level 1)
           13      32      32      32  refused: level 1 is full (merged 32 for level 0)
           14      32      32      32  ok (merged 32 for level 1)
           15      33       0       0  refused: over 32 bytes

      """
    expect run_command("report db") == printed(report)
    lines = report.lines()
    expect run_command("report db --last 2").stdout.lines()
      == lines[..lines.size - 15] + lines.last_items(2)
    expect run_command("report db --last 0").stdout.lines() == lines[..lines.size - 17]
  })
}

test "the report lists the latest writes that the store remembers, and totals them all"
    with scenarios {
  with_machine(() => {
    expect run_command("init db --cap 48 --buffer 128 --history 3") == CommandResult {}
    _ = run_command("batch db", input: "put user:1 ann\nput balance 1000\nput balance 10")
    input = """
      get balance
      get user:1
      put note far too long for this store
      put user:2 bob
      put user:3 cy
      put user:4 dee
      put a 1
      delete user:2
      put memo also too long for this store
      put b 2
      get balance
      """
    answers = """
      found 1000
      found ann
      refused: over 32 bytes (quota 0, work 0)
      ok (quota 0, work 0)
      ok (quota 21, work 23)
      ok (quota 22, work 21)
      ok (quota 14, work 21)
      ok (quota 0, work 0)
      refused: over 32 bytes (quota 0, work 0)
      ok (quota 36, work 37)

      """
    expect run_command("batch db", input: input) == cut_off(11, answers)

    report = """
      cap 48, buffer 128, growth 4

      level  capacity  size  headroom  debt  boundary
          0       128    73        55   101  balance
          1       512    79       360     0  -

      debt: 101 bytes
      accepted: 8 writes, 152 bytes
      refused: 2 writes
      merge work: 102 bytes, at most 37 in one write

        write    size   quota    work  outcome
            8      18       0       0  ok
            9      44       0       0  refused: over 32 bytes
           10      14      36      37  ok (merged 37 for level 0)

      """
    expect run_command("report db") == printed(report)
    expect run_command("report db --last 5") == printed(report)
    lines = report.lines()
    expect run_command("report db --last 1").stdout.lines() == lines[..12] + lines[14..]
  })
}

test "a store may remember from no writes to a billion" with scenarios {
  with_machine(() => {
    for length in ["1000000001", "-1", "1.5", "many"] {
      result = run_command("init db --history {length}")
      expect result.exit_code == 2 and result.stderr.contains("--history")
    }

    length = each(0, 1_000_000_000)
    expect run_command("init db --history {length}") == CommandResult {}
    _ = run_command("put db k v")
    report = run_command("report db --last 1").stdout
    expect report.contains("accepted: 1 write,") and report.contains("outcome") == (length > 0)
  })
}

test "after a sweep's early merge, each answer, the scan and the report are exact" with scenarios {
  with_machine(() => {
    expect run_command("init db --cap 48 --buffer 256 --growth 2") == CommandResult {}
    expect_batch([
      ("put a10 ", "ok (quota 0, work 0)"),
      ("put a9 two  words", "ok (quota 0, work 0)"),
      ("put Z upper", "ok (quota 0, work 0)"),
      ("put l {"x".repeat(35)}", "ok (quota 0, work 0)"),
      ("put t ttt", "ok (quota 0, work 0)"),
      ("merge all", "more (work 33, debt 88)"),
      ("put b bbb", "ok (quota 11, work 24)"),
      ("put s sss", "ok (quota 11, work 0)"),
      ("put f fff", "ok (quota 11, work 48)"),
      ("put d ddd", "ok (quota 11, work 0)"),
      ("put j jjj", "ok (quota 11, work 0)"),
      ("put k kkk", "ok (quota 11, work 0)"),
      ("put e eee", "ok (quota 11, work 16)"),
      ("put g ggg", "ok (quota 0, work 0)"),
      ("put v vvv", "ok (quota 32, work 33)"),
      ("put c ccc", "ok (quota 31, work 40)"),
      ("put w www", "ok (quota 31, work 32)"),
      ("put p ppp", "ok (quota 31, work 32)"),
      ("put r rrr", "ok (quota 32, work 34)"),
      ("put u uuu", "ok (quota 32, work 47)"),
      ("get a10", "found "),
      ("get a9", "found two  words"),
    ])
    expect run_command("delete db b") == printed("ok (quota 14, work 24)\n")
    expect run_command("get db b") == CommandResult { exit_code: 1 }
    expect run_command("scan db --from Z --before e")
      == printed("Z upper\na10 \na9 two  words\nc ccc\nd ddd\n")
    expect run_command("cap db 47") == failed(2, below_entry(48))
    expect run_command("init db") == failed(4, "the folder isn't empty")
    report = """
      cap 48, buffer 256, growth 2

      level  capacity  size  headroom  debt  boundary
          0       256   109       147     0  -
          1       512   192       211   144  a9
          2      1024    57       666     0  -

      debt: 144 bytes
      accepted: 20 writes, 358 bytes
      refused: 0 writes
      merge work: 330 bytes, at most 48 in one write
      idle work: 33 bytes

        write    size   quota    work  outcome
           18      16      32      34  ok (merged 16 for level 0, 18 for level 1)
           19      16      32      47  ok (merged 32 for level 0, 15 for level 1)
           20      13      14      24  ok (merged 24 for level 1)

      """
    expect run_command("report db --last 3") == printed(report)
  })
}
