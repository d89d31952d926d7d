// The rules for when a level merges, what each write pays, and which writes are refused. They only
// see numbers, and all of those are bytes of entries.
must only panic explicitly

pub type Amount = Int where 0 <= it <= 1 << 60

// How a level stands. Level 0 is the write buffer.
//
// The load is what the level holds plus all that's above it, which is on its way there. So a write
// adds to every level's load, and a merge adds to none. That's why a merge never has to wait for
// room, and why the levels' headrooms can be compared: each is how much more can be written.
pub data Gauge {
  capacity: Amount,
  size: Amount,
  load: Amount,
  // These are about the merge that's draining the level, and are 0 if there's none.
  debt: Amount = 0,     // what it has yet to rewrite
  drained: Amount = 0,  // what it has taken out of the level so far
  credit: Amount = 0,   // what it did beyond earlier writes' shares
  margin: Amount = 0,   // the headroom that it has to spare, if a sweep began it early
}

pub fn Gauge.headroom(self) -> Int { @capacity - @load }

// How much can be written before the merge is due. The room that the merge frees isn't counted, or
// its deadline would recede as it worked. That room is the reserve for when the cap holds it back.
pub fn Gauge.runway(self) -> Amount {
  claim result == max(@capacity - @load - @drained - @margin, 0)

  max(@headroom() - @drained - @margin, 0)
}

// The next merge has only the room that this one frees, and any that it has spared. A level that's
// due to merge frees at least half of its capacity beyond that of the level above. A sweep may
// begin with far less, and then has to make up the difference by finishing sooner.
pub inline fn margin(capacity: Amount, capacity_above: Amount, starting_size: Amount) -> Amount {
  max((capacity - capacity_above) / 2 - starting_size, 0)
}

// A level is drained once it holds as much as it has room for. It then takes in about as much
// again during the merge, so in a steady state one merge follows another at an even pace.
pub fn Gauge.needs_merge(self) -> Bool { @debt == 0 and @size > 0 and @size >= @headroom() }

// A write that uses a tenth of the runway is charged a tenth of the debt. The credit counts as
// debt here, since no write has been charged for it yet.
pub inline fn Gauge.share(self, write_size: Size) -> Int {
  claim 0 <= result <= @debt + @credit
  claim if write_size >= @runway() { result == @debt + @credit }
  claim if write_size < @runway() {
    (result - 1) * @runway() < (@debt + @credit) * write_size <= result * @runway()
  }

  uncharged = @debt + @credit
  if write_size >= @runway() { return uncharged }

  // The exact product seldom needs the much slower wide division.
  if uncharged < 1 << 40 and write_size < 1 << 22 {
    return (uncharged * write_size + @runway() - 1) / @runway()
  }

  uncharged.mul_div(write_size, @runway(), :ceiling) else never
}

// The work that a write has to do for this level. It's negative if the level has more credit.
pub inline fn Gauge.owed(self, write_size: Size) -> Int {
  claim result <= @debt
  claim result + @credit == @share(write_size)

  // A write that the level would refuse is asked for all of the debt, so retries make progress.
  claim if @load + write_size > @capacity { result == @debt }

  @share(write_size) - @credit
}

// Who's doing some merging.
pub type Payer =
  | write(size: Size)
  | step                      // merges without writing
  | redone_write(size: Size)  // from a chargeless journal (legacy.stet), and never works ahead

// The work that the payer does for this level, if the cap allows.
pub inline fn Gauge.owed_by(self, payer: Payer) -> Int {
  claim match payer {
    :write(size) | :redone_write(size) => result + @credit == @share(size)
    :step => result == @debt
  }

  match payer {
    :write(size) | :redone_write(size) => @owed(size)
    :step => @debt
  }
}

pub inline fn credit_after(owed: Int, work: Size) -> Int {
  require owed >= -(1 << 60)

  max(work - owed, 0)
}

// What a write is charged: its share of every level's debt, as far as the cap allows.
pub fn quota(gauges: [Gauge], write_size: Size, cap: Size) -> Size {
  claim result <= cap
  claim result == min(gauges.sum(gauge => gauge.share(write_size)), cap)

  var total: Size = 0
  for gauge in gauges { total = min(total + gauge.share(write_size), cap) }

  total
}

// Lists the levels, starting with the one that's closest to blocking.
pub fn by_urgency(gauges: [Gauge]) -> List<Int> {
  claim is_permutation(result, range_list(0, gauges.size))
  claim every level in result { 0 <= level < gauges.size }
  claim every i in 0..result.size {
    every j in i..result.size { gauges[result[i]].headroom() <= gauges[result[j]].headroom() }
  }

  var levels = List.filled_by(gauges.size, level => Int(level))
  levels.sort_by(level => gauges[level].headroom())
  levels
}

// The levels by urgency. Their order seldom changes, so it's kept from one write to the next.
pub type Urgency { pub readonly levels: List<Int> = [] }
  claim is_permutation(@levels, range_list(0, @levels.size))

pub fn Urgency.new() -> Urgency { Urgency {} }

// Makes `levels` what `by_urgency` would give.
pub fn Urgency.update(edit self, gauges: [Gauge]) {
  claim is_permutation(@levels, range_list(0, gauges.size))
  claim every level in @levels { 0 <= level < gauges.size }
  claim every i in 0..@levels.size {
    every j in i..@levels.size {
      gauges[@levels[i]].headroom() <= gauges[@levels[j]].headroom()
    }
  }

  if @levels.size != gauges.size or not is_in_order(@levels, gauges) {
    @levels = by_urgency(gauges)
  }
}

fn is_in_order(levels: [Int], gauges: [Gauge]) -> Bool {
  proved require every level in levels { 0 <= level < gauges.size }
  claim if result {
    every i in 0..levels.size {
      every j in i..levels.size { gauges[levels[i]].headroom() <= gauges[levels[j]].headroom() }
    }
  }

  for position in 1..levels.size {
    (earlier, later) = (levels[position - 1], levels[position])
    if (gauges[earlier].headroom(), earlier) > (gauges[later].headroom(), later) { return false }
  }

  true
}

// Returns the uppermost level that the write would overfill, or none if it fits in all of them.
pub fn overfilled_by(gauges: [Gauge], write_size: Size) -> Int? {
  claim (result is none) == every gauge in gauges { gauge.load + write_size <= gauge.capacity }
  claim if result is some(level) { gauges[level].load + write_size > gauges[level].capacity }

  gauges.find_where(gauge => write_size > gauge.headroom())
}
