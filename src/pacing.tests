const half_full = Gauge { capacity: 2000, size: 1000, load: 1000, debt: 3000 }

fn Gauge.goal(self, write_size: Size) -> Int { max(@owed(write_size), 0) }

fn Gauge.credit_after(self, write_size: Size, work: Size) -> Int {
  credit_after(@owed(write_size), work)
}

test "a write is charged in proportion to its size, rounded up" {
  expect half_full.share(10) == 30 and half_full.share(100) == 300
  expect Gauge { ..half_full, debt: 1 }.share(10) == 1
  huge = Gauge { capacity: 1 << 59, size: 0, load: 0, debt: 1 << 60 }
  expect huge.share(1 << 30) == 1 << 31
  expect half_full.share(1000) == 3000 and half_full.share(5000) == 3000
}

test "work that was done ahead is taken off later writes" {
  expect half_full.credit_after(10, 100) == 70
  ahead = Gauge { ..half_full, load: 1010, debt: 2900, credit: 70 }
  expect ahead.share(10) == 30 and ahead.goal(10) == 0 and ahead.credit_after(10, 0) == 40
  expect ahead.goal(30) == 20
}

test "the quota adds up the levels' shares, as far as the cap" {
  deeper = Gauge { capacity: 8000, size: 3000, load: 4000, debt: 8000 }
  expect quota([half_full, deeper], 10, 1000) == 50
  expect quota([half_full, deeper], 10, 40) == 40
  expect quota([], 10, 40) == 0
}

test "a merge that began early is due sooner, by what its level lacked" {
  expect margin(2000, 500, 10) == 740 and margin(2000, 0, 10) == 990
  expect margin(2000, 500, each(750, 2000)) == 0
  expect Gauge { ..half_full, margin: 500 }.share(10) == 60
}

type WriteSize = Int where 1 <= it <= 100

test "writes that meet their goals clear the debt by the end of the runway" (
  sizes: List<WriteSize>,
  entry_size: WriteSize,
) {
  var gauge = half_full
  for size in sizes + List.filled(10, WriteSize(100)) {
    work = min(gauge.goal(size).round_up(entry_size), gauge.debt)
    expect work <= 3 * size + entry_size
    gauge.credit = gauge.credit_after(size, work)
    gauge.debt -= work
    gauge.load += size
    if gauge.runway() == 0 { expect gauge.debt == 0 }
  }
}

fn with_headroom(headroom: Amount) -> Gauge { Gauge { capacity: headroom + 5, size: 5, load: 5 } }

test "the level with the least headroom comes first, and the upper one wins a tie" {
  expect by_urgency([with_headroom(7), with_headroom(3), with_headroom(9), with_headroom(3)])
    == [1, 3, 0, 2]
}

test "an order is only kept while it's the one that sorting would give" (
  before: List<u8>,
  now: List<u8>,
) {
  var urgency = Urgency()
  for headrooms in [before, now, now.reversed(), now.reversed()] {
    gauges = headrooms.map(headroom => with_headroom(headroom % 3))
    urgency.update(gauges)
    expect urgency.levels == by_urgency(gauges)
  }
}

test "a write may fill a level exactly" {
  gauges = [with_headroom(7), with_headroom(3)]
  expect overfilled_by(gauges, 3) is none and overfilled_by(gauges, 4) == 1
}

test "a level merges once it holds as much as it has room for" {
  expect not with_headroom(6).needs_merge() and with_headroom(5).needs_merge()
  expect not half_full.needs_merge()
  expect not Gauge { capacity: 5, size: 0, load: 5 }.needs_merge()
}
