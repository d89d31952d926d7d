// The text that the command prints about writes and debt.

import ./charge { Charge, Refusal }
import ./config { Config }

fn outcome(refusal: Refusal?, config: Config) -> Text {
  match refusal {
    none => "ok"
    some(:too_large) => "refused: over {config.max_write_size()} bytes"
    some(:full(level)) => "refused: level {level} is full"
  }
}

pub fn answer(charge: Charge, config: Config) -> Text {
  "{outcome(charge.refusal, config)} (quota {charge.quota}, work {charge.work()})"
}
