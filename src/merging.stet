// The merge command, which takes steps until they're done. It gives the store up to any command
// that's waiting, and then queues for it again.

import cli
import ./store { Store }
import ./tree { Step }
import ./turns { Turn }

// It looks this often for a command that's waiting.
const turn_length = 50ms

pub type StepCount = Int where 1 <= it <= 1_000_000_000

pub data Options {
  all: Bool = false,         // first start a sweep, which gives deleted space back
  steps: StepCount? = none,  // stop after at most N steps
}

pub Options is cli.Cli

// The steps so far.
type Tally { options: Options, steps: Int = 0, work: Int = 0 }

// Returns the work of all the steps, and what the last one left. They're sealed by then.
pub fn run(take turn: Turn, options: Options) -> Step {
  claim never uses Store.step except [Tally.take_turn]

  var tally = Tally { options }
  loop {
    var opened = store.open(turn)
    if tally.take_turn(edit opened) is some(last) { return Step { ..last, work: tally.work } }
    turn = opened.into_turn().give_way()
  }
}

// Returns the last step, or none if it has only stopped for another command.
fn Tally.take_turn(edit self, edit opened: Store) -> Step? {
  // It only gives the store up, or has an answer, once its steps are sealed.
  claim if succeeds {
    after Tally.take_steps(_, _) returned _ {
      Store.are_steps_sealed returned true or Store.commit returned _
    }
  }

  last = @take_steps(edit opened)
  if not opened.are_steps_sealed() { opened.commit() }
  last
}

fn Tally.take_steps(edit self, edit opened: Store) -> Step? {
  var looked = Clock.monotonic()
  loop {
    step = opened.step(starts_sweep: @options.all and @steps == 0)
    @steps += 1
    @work += step.work
    if step.is_done or @options.steps == @steps { return step }
    if opened.is_commit_due() { opened.commit() }
    if Clock.monotonic() - looked >= turn_length {
      if opened.turn().is_awaited() { return none }
      looked = Clock.monotonic()
    }
  }
}
