// Serves requests from standard input, with one line of output for each. The requests that arrive
// together share a sync, and none of them is answered before it.

import io
import streams
import system
import ./report
import ./request { Request }
import ./store { Store }

// A group is ended early at this many bytes, which bounds its memory and the time of its sync.
const max_group_bytes = 1 << 22

pub data Outcome { has_full: Bool = false, has_too_large: Bool = false, bad_line: Size? = none }

type Session {
  opened: Store,
  answers: List<u8> = [],
  has_writes: Bool = false,
  outcome: Outcome = Outcome {},
}

// Carries on after a refusal, and stops at a line that isn't a request.
pub fn run(take opened: Store) -> Outcome {
  var session = Session { opened }, lines = streams.LineReader.new(system.no_limit)
  while lines.next(() => session.next_input()) {
    if lines.line().is_empty() { continue }
    asked = request.parse(lines.line()) else {
      session.outcome.bad_line = lines.number
      break
    }

    session.serve(asked)
  }

  session.end_group()
  if session.has_writes { session.opened.commit() }
  session.outcome
}

// The sender may be waiting for its answers before it sends more.
fn Session.next_input(edit self) -> List<u8>? {
  @end_group()
  io.read_stdin_chunk()
}

fn Session.serve(edit self, asked: Request) {
  match asked {
    :get(key) => if @opened.get(key) is some(value) {
      @answers.extend("found ")
      @answers.extend(value)
      @answers.push('\n')
    } else {
      @answers.extend("missing\n")
    }
    :write(written) => {
      charge = @opened.write(written)
      @has_writes = true
      if charge.refusal is some(:full(_)) { @outcome.has_full = true }
      if charge.refusal is some(:too_large) { @outcome.has_too_large = true }
      report.add_answer(edit @answers, charge, @opened.config())
    }
  }

  if @opened.unsynced_bytes() + @answers.size >= max_group_bytes { @end_group() }
}

fn Session.end_group(edit self) {
  tested claim before io.write_stdout(_) { Store.sync returned _ }

  @opened.sync()
  if not @answers.is_empty() { io.write_stdout(@answers) }
  @answers.clear()
}
