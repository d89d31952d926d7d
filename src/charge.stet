// What one write was charged, what it did, and whether it got in.

// Work on the merge that's draining `level`.
pub data Portion { level: Size, work: Size }

pub type Refusal = too_large(limit: Size) | full(level: Size)

pub data Charge {
  size: Size,
  quota: Size = 0,
  portions: List<Portion> = [],  // one at most for each level, from the most urgent on
  refusal: Refusal? = none,
}

pub fn Charge.work(self) -> Int { @portions.sum(portion => portion.work) }

// A packed charge has a byte for its outcome and one for its number of portions, then its size and
// its quota, and then a level's byte and the work for each portion. Capacities at least double, so
// there are never more than 60 levels. A write that was too large ends with the limit on its size.
const accepted_code = 0
const over_first_limit_code = 1  // an unstated limit (legacy.stet), which is no longer written
const first_full_code = 2
const too_large_code = 0xff

// A number takes 16 bits, or is this mark and then 64 bits. Numbers of a steady width are much
// quicker to write and read than those whose width a processor can't predict.
const wide_mark = 0xffff

inline fn put_number(edit out: List<u8>, number: Size) {
  if number < wide_mark {
    out.put_le16(u16(number))
  } else {
    out.put_le16(wide_mark)
    out.put_le_i64(number)
  }
}

inline fn take_number(packed: [u8], edit at: Size) -> Size? {
  narrow = try packed.le16(at)
  at += 2
  if narrow != wide_mark { return Size(narrow) }
  wide = try packed.le_i64(at)
  at += 8
  Size.of(wide)
}

pub fn Charge.pack(self, edit out: List<u8>) {
  out.push(match @refusal {
    none => accepted_code
    some(:too_large(_)) => too_large_code
    some(:full(level)) => u8(first_full_code + level)
  })

  out.push(u8(@portions.size))
  put_number(edit out, @size)
  put_number(edit out, @quota)
  for portion in @portions {
    out.push(u8(portion.level))
    put_number(edit out, portion.work)
  }

  if @refusal is some(:too_large(limit)) { put_number(edit out, limit) }
}

// Becomes the charge that's packed at `from`. Returns where that ends, or none if it's cut short.
// `first_limit` is the limit on a write's size that the store was created with.
pub fn Charge.unpack(edit self, packed: [u8], from: Size, first_limit: Size) -> Size? {
  code = Int(try packed.get(from))
  count = Int(try packed.get(from + 1))
  var at: Size = from + 2
  @size = try take_number(packed, edit at)
  @quota = try take_number(packed, edit at)
  @portions.clear()
  for _ in 0..count {
    level = Size(try packed.get(at))
    at += 1
    @portions.push(Portion { level, work: try take_number(packed, edit at) })
  }

  @refusal = match code {
    charge.accepted_code => none
    charge.over_first_limit_code => some(:too_large(first_limit))
    charge.too_large_code => some(:too_large(try take_number(packed, edit at)))
    else => some(:full(code - first_full_code))
  }

  at
}
