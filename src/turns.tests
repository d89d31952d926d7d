import system { FakeDisk }
import ./helpers { db }

with Fs, Disk, FileInfo, FileControl = FakeDisk.new()

test "readers share the store, and a writer has it alone" {
  io.make_folders("db")
  _first = Turn(db(), :reading)
  _second = Turn(db(), :reading)
  expect Turn(db(), :writing) fails Problem.in_use
}

data Timing { asked: MonotonicTime, began: MonotonicTime, ended: MonotonicTime }

fn hold(access: Access, time: Duration) -> Timing {
  folder = folders.open("db", access)
  asked = Clock.monotonic()
  _turn = Turn(folder, access)
  began = Clock.monotonic()
  _ = tasks.sleep(time)
  Timing { asked, began, ended: Clock.monotonic() }
}

test "a writer gets its turn between readers that keep overlapping" {
  io.make_folders("db")
  _ = tasks.map_index(3, n => {
    _ = tasks.sleep(150ms * n)
    if n == 2 {
      expect hold(:writing, 1ms) succeeds
    } else {
      for _ in 0..40 { _ = hold(:reading, 300ms) }
    }
  })
}

data Visit { arrival: u8, length: u8 }
type Crowd = List<Visit> where it.size <= 12

// Each try at a lock draws its own delay, and a crowd makes too many tries for a test to generate.
shared type NoJitter {}

NoJitter is Random {
  fn below(self, _n: Int) -> Int { 0 }

  fn bytes(self, n: Int) -> List<u8> { List.filled(n, u8(0)) }
}

test "a writer only waits for the readers that came before it, and they only wait for it" (
  writing: Visit,
  reading: Crowd,
) with Random = NoJitter {} {
  io.make_folders("db")
  visits = [writing] + reading
  timings = tasks.map_index(visits.size, n => {
    _ = tasks.sleep(10ms * Int(visits[n].arrival))
    hold(if n == 0 { :writing } else { :reading }, 10ms * Int(visits[n].length))
  })

  // A command that's waiting tries the lock again at least this often.
  retry = 150ms
  writer = timings[0]
  var free = writer.asked
  for reader in timings[1..] {
    expect reader.ended <= writer.began or writer.ended <= reader.began
    expect reader.began == reader.asked or writer.ended <= reader.began <= writer.ended + retry
    if reader.asked <= writer.asked { free = max(free, reader.ended) }
  }

  expect writer.began <= free + retry
}

test "writers that are stuck behind a slow reader delay a read, but don't make it fail" {
  io.make_folders("db")
  _slow = Turn(db(), :reading)
  _ = tasks.map_index(4, n => {
    _ = tasks.sleep(1s * n)
    if n == 3 {
      reader = hold(:reading, 0s)
      expect reader.began - reader.asked <= 10.1s
    } else {
      for _ in 0..3 { expect hold(:writing, 0s) fails Problem.in_use }
    }
  })
}

test "a writer sees a command that's waiting, and doesn't overtake it when it queues again"
    with Random = NoJitter {} {
  io.make_folders("db")
  access = each(Access.all)
  patience = each(0s, 3s)
  timings = tasks.map_index(2, n => {
    if n == 1 {
      _ = tasks.sleep(10ms)
      return hold(access, 100ms)
    }

    held = Turn(db(), :writing)
    _ = tasks.sleep(20ms + patience)
    _ = held.is_awaited()
    _ = tasks.sleep(60ms)
    expect held.is_awaited()
    _ = take held

    asked = Clock.monotonic()
    _again = queue(db(), :writing)
    expect not Turn.nested(db(), :writing).is_awaited()
    Timing { asked, began: Clock.monotonic(), ended: Clock.monotonic() }
  })

  expect timings[1].began <= timings[0].asked + 150ms and timings[1].ended <= timings[0].began
}
