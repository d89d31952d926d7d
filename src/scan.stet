// Reads several sources as one, giving the newest entry of each key, in order.

import ./entry { Entry }
import ./files { Files }
import ./source { Source }

pub type Scan { sources: List<Source>, before: List<u8>? }

// The sources go from newest to oldest, and have their first entries loaded.
pub fn Scan.new(take sources: List<Source>, take before: List<u8>?) -> Scan {
  Scan { sources, before }
}

pub fn Scan.next(edit self, disk: Files) -> Entry? {
  @sources.retain(source => source.first() is not none)
  position = try @sources.find_min_by(source => first_key(source))
  if @before is some(end) and first_key(@sources[position]) >= end[..] { return none }

  newest = @sources[position].pop_first(disk)
  for edit older in @sources[position + 1..] {
    if first_key(older) == newest.key { _ = older.pop_first(disk) }
  }

  newest
}

fn first_key(source: Source) -> [u8] {
  first = source.first() else panic("empty sources have been dropped")
  first.key
}
