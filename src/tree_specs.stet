// The terms that the tree's claims use.
part of tree

pub spec fn capacity(config: Config, number: Int) -> Int {
  claim result > 0

  if number <= 0 { config.buffer } else { capacity(config, number - 1) * config.growth }
}

spec fn awaited_by(levels: [Level], at: Int) -> Int {
  if 0 <= at < levels.size { levels[at].awaited() } else { 0 }
}

spec fn held_by(levels: [Level], at: Int) -> Int {
  if 0 <= at < levels.size { levels[at].awaited() + levels[at].size() } else { 0 }
}

spec fn held_by_first(levels: [Level], count: Int) -> Int {
  if count <= 0 {
    0
  } else {
    held_by_first(levels, count - 1) + held_by(levels, count - 1)
  }
}

// The bytes in a level and in all those above it.
pub spec fn Tree.load(self, number: Int) -> Int {
  @buffer.logged_bytes + held_by_first(@levels, number) + awaited_by(@levels, number)
}

pub spec fn Tree.has_room_for(self, size: Int) -> Bool {
  every number in 0..=@levels.size { @load(number) + size <= capacity(@config, number) }
}

// Whether the gauges are up to date, in their loads, capacities and debts.
pub spec fn Tree.is_measured(self) -> Bool {
  @gauges.size == @levels.size + 1 and every n, gauge in @gauges {
    gauge.load == @load(n)
      and gauge.capacity == capacity(@config, n)
      and gauge.debt == if n < @levels.size { @levels[n].debt() } else { 0 }
  }
}

spec fn Tree.is_no_fuller_than(self, before: Tree) -> Bool {
  @config == before.config
    and @levels.size == before.levels.size
    and every number in 0..=@levels.size { @load(number) <= before.load(number) }
}

spec fn Tree.debt(self) -> Int { @levels.sum(level => level.debt()) }

spec fn meets_goal(portions: [Portion], gauges: [Gauge], write_size: Size, number: Int) -> Bool {
  goal = gauges[number].owed(write_size)
  goal <= 0 or any portion in portions { portion.level == number and portion.work >= goal }
}

// A level is only worked on after every level with less headroom has had all that it's owed.
spec fn is_most_urgent_first(portions: [Portion], gauges: [Gauge], write_size: Size) -> Bool {
  every position, portion in portions {
    portion.level < gauges.size and every number, gauge in gauges {
      if gauge.headroom() < gauges[portion.level].headroom() {
        meets_goal(portions[..position], gauges, write_size, number)
      }
    }
  }
}
