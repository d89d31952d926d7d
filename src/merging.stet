// The merge command, which takes steps until they're done.

import cli
import ./store { Store }
import ./tree { Step }

pub type StepCount = Int where 1 <= it <= 1_000_000_000

pub data Options {
  all: Bool = false,         // first start a sweep, which gives deleted space back
  steps: StepCount? = none,  // stop after at most N steps
}

pub Options is cli.Cli

// Returns the work of all the steps, and what the last one left. They're sealed by then.
pub fn run(folder: Path, options: Options) -> Step {
  var opened = store.open(folder, :writing), steps = 0, work = 0
  loop {
    step = opened.step(starts_sweep: options.all and steps == 0)
    steps += 1
    work += step.work
    if step.is_done or options.steps == steps {
      if not opened.are_steps_sealed() { opened.commit() }
      return Step { ..step, work }
    }

    if opened.is_commit_due() { opened.commit() }
  }
}
