// A change to the store that fails stops partway, and what it leaves must never be saved or read.
// This keeps track of that. No other module can change the value except through these methods.

pub type Interruptible<T> { pub readonly value: T, pub readonly is_interrupted: Bool = false }

// Opening the store again goes back to its last commit.
pub type MustReopen {}

pub MustReopen is Shown {
  fn text(self) -> LogLine {
    "a write or a commit has failed, so the store has to be reopened"
  }
}

pub inline fn Interruptible.new<T>(take value: T) -> Interruptible<T> { Interruptible { value } }

pub inline fn Interruptible.check(self) {
  if @is_interrupted { fail MustReopen {} }
}

// If `body` fails, so does every later call.
pub inline fn Interruptible.change<T, R: Owned, E>(edit self, body: fn(edit T) -> R fails E) -> R {
  @check()
  @is_interrupted = true
  outcome = body(edit @value)
  @is_interrupted = false
  outcome
}

// For a read that only fills caches, and so leaves the value whole even if it fails.
pub inline fn Interruptible.consult<T, R: Owned, E>(edit self, body: fn(edit T) -> R fails E) -> R {
  @check()
  body(edit @value)
}
