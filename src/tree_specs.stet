// The terms that the tree's claims use.
part of tree

pub spec fn capacity(config: Config, number: Int) -> Int {
  claim result > 0

  if number <= 0 { config.buffer } else { capacity(config, number - 1) * config.growth }
}

spec fn capacity_above(config: Config, number: Int) -> Int {
  if number <= 0 { 0 } else { capacity(config, number - 1) }
}

spec fn awaited_by(levels: [Level], at: Int) -> Int {
  if 0 <= at < levels.size { levels[at].awaited() } else { 0 }
}

spec fn held_by(levels: [Level], at: Int) -> Int {
  if 0 <= at < levels.size { levels[at].awaited() + levels[at].size() } else { 0 }
}

spec fn held_by_first(levels: [Level], count: Int) -> Int {
  if count <= 0 {
    0
  } else {
    held_by_first(levels, count - 1) + held_by(levels, count - 1)
  }
}

// The bytes in a level and in all those above it.
pub spec fn Tree.load(self, number: Int) -> Int {
  @buffer.logged_bytes + held_by_first(@levels, number) + awaited_by(@levels, number)
}

pub spec fn Tree.has_room_for(self, size: Int) -> Bool {
  every number in 0..=@levels.size { @load(number) + size <= capacity(@config, number) }
}

spec fn Tree.is_uppermost_full(self, number: Int, size: Int) -> Bool {
  number <= @levels.size
    and @load(number) + size > capacity(@config, number)
    and every above in 0..number { @load(above) + size <= capacity(@config, above) }
}

// The bytes in a level, including those that its merge has yet to take.
spec fn Tree.size_of(self, number: Int) -> Int {
  arrived = if 0 < number <= @levels.size {
    @levels[number - 1].size()
  } else {
    @buffer.logged_bytes
  }

  arrived + awaited_by(@levels, number)
}

// Whether every number in the gauge is the level's own.
spec fn Tree.is_gauged_by(self, number: Int, gauge: Gauge) -> Bool {
  gauge.capacity == capacity(@config, number)
    and gauge.size == @size_of(number)
    and gauge.load == @load(number)
    and if 0 <= number < @levels.size {
      below = @levels[number]
      gauge.debt == below.debt()
        and gauge.drained == below.drained()
        and gauge.credit == below.credit()
        and gauge.margin == below.short_of(least_due_size(@config, number))
    } else {
      gauge.debt == 0 and gauge.drained == 0 and gauge.credit == 0 and gauge.margin == 0
    }
}

pub spec fn Tree.is_measured(self) -> Bool {
  @gauges.size == @levels.size + 1
    and every number, gauge in @gauges { @is_gauged_by(number, gauge) }
}

// No level is overfilled, and the gauges are right.
pub spec fn Tree.is_sound(self) -> Bool { @has_room_for(0) and @is_measured() }

spec fn Tree.measures_as(self, other: Tree) -> Bool {
  @config == other.config
    and @gauges == other.gauges
    and @buffer.logged_bytes == other.buffer.logged_bytes
    and @levels.size == other.levels.size
    and every n in 0..@levels.size { @levels[n].measures_as(other.levels[n]) }
}

proof fn stays_sound(before: Tree, after: Tree) {
  require after.measures_as(before)
  claim if before.is_sound() { after.is_sound() }

  prove every n in 0..=after.levels.size {
    held_by_first(after.levels, n) == held_by_first(before.levels, n)
  }
}

// A level starts to merge once it holds as much as its headroom.
spec fn Tree.is_due_to_merge(self, number: Int) -> Bool {
  not (0 <= number < @levels.size and @levels[number].debt() > 0)
    and @size_of(number) >= max(capacity(@config, number) - @load(number), 1)
}

// The least that a level can hold when it's due to merge.
spec fn least_due_size(config: Config, number: Int) -> Int {
  (capacity(config, number) - capacity_above(config, number)) / 2
}

// So only a sweep's merge has a margin.
pub proof fn a_due_level_needs_no_margin(tree: Tree, number: Size) {
  require tree.is_sound(), number <= tree.levels.size, tree.is_due_to_merge(number)
  claim tree.size_of(number) >= least_due_size(tree.config, number)
}

// However a merge began, if it ends when it's due, the next one has a usual amount of headroom to
// spread its debt over.
pub proof fn a_merge_leaves_room_for_the_next(tree: Tree, number: Size) {
  require tree.is_measured(), number < tree.levels.size

  spec gauge = tree.gauges[number]
  spec headroom_when_due = gauge.headroom() - gauge.runway() + tree.levels[number].awaited()
  claim if gauge.debt > 0 and gauge.runway() > 0 {
    headroom_when_due >= least_due_size(tree.config, number)
  }
}

spec fn Tree.is_no_fuller_than(self, before: Tree) -> Bool {
  @config == before.config
    and @levels.size == before.levels.size
    and every number in 0..=@levels.size { @load(number) <= before.load(number) }
}

// No level has lost headroom, though there may be new ones.
spec fn Tree.has_headroom_of(self, before: Tree) -> Bool {
  @levels.size >= before.levels.size
    and every number in 0..=before.levels.size { @load(number) <= before.load(number) }
}

spec fn holds_no_more(now: Level, before: Level) -> Bool {
  now.awaited() <= before.awaited()
    and now.awaited() + now.size() <= before.awaited() + before.size()
}

proof fn loads_follow_levels(before: Tree, after: Tree) {
  require after.config == before.config, after.levels.size == before.levels.size
  require after.buffer.logged_bytes == before.buffer.logged_bytes
  require every n in 0..after.levels.size { holds_no_more(after.levels[n], before.levels[n]) }
  claim after.is_no_fuller_than(before)
}

spec fn Tree.debt(self) -> Int { @levels.sum(level => level.debt()) }

spec fn meets_goal(portions: [Portion], gauges: [Gauge], payer: Payer, number: Int) -> Bool {
  goal = gauges[number].owed_by(payer)
  goal <= 0 or any portion in portions { portion.level == number and portion.work >= goal }
}

// Every level has had all that it's owed, unless the next entry of one that hasn't would take the
// payer past the cap.
spec fn Tree.has_paid_all_it_can(self, portions: [Portion], gauges: [Gauge], payer: Payer) -> Bool {
  left = @config.cap - portions.sum(portion => portion.work)
  (every number in 0..gauges.size { meets_goal(portions, gauges, payer, number) })
    or any stopped in 0..min(@levels.size, gauges.size) {
      @levels[stopped].next_size() > left
        and not meets_goal(portions, gauges, payer, stopped)
        and has_its_turn(portions, gauges, payer, stopped)
    }
}

// A level's turn comes once every level with less headroom has had all that it's owed.
spec fn has_its_turn(portions: [Portion], gauges: [Gauge], payer: Payer, level: Int) -> Bool {
  0 <= level < gauges.size and every number, gauge in gauges {
    if gauge.headroom() < gauges[level].headroom() { meets_goal(portions, gauges, payer, number) }
  }
}

spec fn is_most_urgent_first(portions: [Portion], gauges: [Gauge], payer: Payer) -> Bool {
  every position, portion in portions {
    has_its_turn(portions[..position], gauges, payer, portion.level)
  }
}

// The other levels are as they were, and none holds more.
spec fn Tree.has_only_merged(self, numbers: [Int], before: Tree) -> Bool {
  @levels.size == before.levels.size and every n in 0..@levels.size {
    holds_no_more(@levels[n], before.levels[n])
      and (numbers.has(n) or identical(@levels[n], before.levels[n]))
  }
}

// No work has been taken away, and it has only been added for those levels.
spec fn adds_to(now: [Portion], before: [Portion], numbers: [Int]) -> Bool {
  (every was in before {
    any portion in now { portion.level == was.level and portion.work >= was.work }
  }) and every portion in now { numbers.has(portion.level) or before.has(portion) }
}

spec fn is_by_headroom(portions: [Portion], gauges: [Gauge]) -> Bool {
  every i in 0..portions.size {
    every j in i..portions.size {
      (first, second) = (portions[i].level, portions[j].level)
      if first < gauges.size and second < gauges.size {
        gauges[first].headroom() <= gauges[second].headroom()
      }
    }
  }
}

// Working ahead on the levels before the one that was stopped serves none out of turn.
proof fn stays_in_turn(
  now: [Portion],
  paid: [Portion],
  ahead: [Int],
  gauges: [Gauge],
  payer: Payer,
  stopped: Int,
) {
  require adds_to(now, paid, ahead), is_by_headroom(now, gauges), not ahead.has(stopped)
  require has_its_turn(paid, gauges, payer, stopped), not meets_goal(paid, gauges, payer, stopped)
  require every number in ahead {
    0 <= number < gauges.size and gauges[number].headroom() <= gauges[stopped].headroom()
  }

  require every portion in paid { portion.level == stopped or ahead.has(portion.level) }
  claim has_its_turn(now, gauges, payer, stopped) and not meets_goal(now, gauges, payer, stopped)
  claim is_most_urgent_first(now, gauges, payer)
}
