// How commands take turns at a store. Readers share a lock on its folder, and a writer has that
// lock alone.
//
// Readers that keep overlapping would never leave that lock free. So a writer that has to wait
// locks a turnstile, an empty file that holds back the readers that come after it.

import io { Folder }
import tasks
import ./folders
import ./problem { Problem }

const turnstile_name = ".turnstile"
const lock_wait = 10s
const turnstile_recheck = 50ms

// Only the first of the commands that are waiting holds the turnstile. This lets the rest go ahead
// of one that gives way too.
const pause_between_turns = 20ms

// Only gets and scans are exact in a store that's opened for lookups, which never merges.
pub type Access = looking_up | reading | writing

// A command's use of a store's folder, which lasts until this is dropped.
pub type Turn { pub readonly folder: Folder, pub readonly access: Access, _lock: io.Lock? }

// Waits for a turn, and fails if the store stays in use.
pub fn Turn.new(take folder: Folder, access: Access) -> Turn {
  held = lock(folder, access)
  Turn { folder, access, _lock: held }
}

pub fn Turn.at(path: Path, access: Access) -> Turn { Turn(folders.open(path, access), access) }

// Takes no lock. It's for a second handle on a folder, within a turn that the caller already has.
pub fn Turn.nested(take folder: Folder, access: Access) -> Turn {
  Turn { folder, access, _lock: none }
}

// Tells a writer whether another command is waiting. The first call may have to make the turnstile,
// and then misses the readers.
pub fn Turn.is_awaited(self) -> Bool { lock_turnstile(@folder, :writing, 0s) is none }

// Lets in the commands that are waiting, and then waits for another turn.
pub fn Turn.give_way(take self) -> Turn {
  Turn { folder, access, _lock: held } = take self
  _ = take held
  _ = tasks.sleep(pause_between_turns)
  again = queue(folder, access)
  Turn { folder, access, _lock: again }
}

// A writer that finds the folder free needs no turnstile.
fn lock(folder: Folder, access: Access) -> io.Lock {
  if access is :writing and lock_folder(folder, access, 0s) is some(held) { return held }
  queue(folder, access)
}

// Goes through the turnstile even if the folder is free, so as not to overtake a command that's
// waiting. A reader that finds no turnstile keeps looking, so that `is_awaited` can see it.
fn queue(folder: Folder, access: Access) -> io.Lock {
  deadline = Clock.monotonic() + lock_wait
  loop {
    turnstile = lock_turnstile(folder, access, time_until(deadline))
    left = time_until(deadline)
    wait = if turnstile is none { min(left, turnstile_recheck) } else { left }
    if lock_folder(folder, access, wait) is some(held) { return held }
    if wait == left { fail Problem.in_use }
  }
}

fn time_until(deadline: MonotonicTime) -> Duration { max(deadline - Clock.monotonic(), 0s) }

fn lock_folder(folder: Folder, access: Access, wait: Duration) -> io.Lock? {
  folder.lock(wait, shared: access is not :writing) catch e {
    if e.reason is :missing { fail Problem.no_store }
    if e.reason is :busy { return none }
    fail e
  }
}

// Returns none if no writer has made the turnstile yet, or if it stayed locked. The folder is
// still worth a try then, since it's the folder's lock that keeps the store safe.
fn lock_turnstile(folder: Folder, access: Access, wait: Duration) -> io.File? {
  {
    file = if access is :writing {
      folder.open_to_write(turnstile_name, durable: false)
    } else {
      folder.open(turnstile_name)
    }

    file.lock(wait, shared: access is not :writing)
    some(file)
  } catch io.Error { reason: :missing | :busy, .. } {
    none
  }
}
