// What one write was charged, what it did, and whether it got in.

// Work on the merge that's draining `level`.
pub data Portion { level: Size, work: Size }

pub type Refusal = too_large | full(level: Size)

pub data Charge {
  size: Size,
  quota: Size = 0,
  portions: List<Portion> = [],  // in the order that they were done
  refusal: Refusal? = none,
}

pub fn Charge.work(self) -> Int { @portions.sum(portion => portion.work) }
