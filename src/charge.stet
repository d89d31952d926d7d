// What one write was charged, what it did, and whether it got in.

// Work on the merge that's draining `level`.
pub data Portion { level: Size, work: Size }

pub type Refusal = too_large | full(level: Size)

pub data Charge {
  size: Size,
  quota: Size = 0,
  portions: List<Portion> = [],  // in the order that they were done
  refusal: Refusal? = none,
}

pub fn Charge.work(self) -> Int { @portions.sum(portion => portion.work) }

// A packed charge has a byte for its outcome and one for its number of portions, then its size and
// its quota, and then a level's byte and the work for each portion. Capacities at least double, so
// there are never more than 60 levels.
const accepted_code = 0
const too_large_code = 1
const first_full_code = 2

// A number takes 16 bits, or is this mark and then 64 bits. Numbers of a steady width are much
// quicker to write and read than those whose width a processor can't predict.
const wide_mark = 0xffff

inline fn put_number(edit out: List<u8>, number: Size) {
  if number < wide_mark {
    out.put_le16(u16(number))
  } else {
    out.put_le16(wide_mark)
    out.put_le_i64(number)
  }
}

inline fn take_number(packed: [u8], edit at: Size) -> Size? {
  narrow = try packed.le16(at)
  at += 2
  if narrow != wide_mark { return Size(narrow) }
  wide = try packed.le_i64(at)
  at += 8
  Size.of(wide)
}

pub fn Charge.pack(self, edit out: List<u8>) {
  out.push(match @refusal {
    none => accepted_code
    some(:too_large) => too_large_code
    some(:full(level)) => u8(first_full_code + level)
  })

  out.push(u8(@portions.size))
  put_number(edit out, @size)
  put_number(edit out, @quota)
  for portion in @portions {
    out.push(u8(portion.level))
    put_number(edit out, portion.work)
  }
}

// Becomes the charge that's packed at `from`. Returns where that ends, or none if it's cut short.
pub fn Charge.unpack(edit self, packed: [u8], from: Size) -> Size? {
  code = Int(try packed.get(from))
  count = Int(try packed.get(from + 1))
  @refusal = match code {
    charge.accepted_code => none
    charge.too_large_code => some(:too_large)
    else => some(:full(code - first_full_code))
  }

  var at: Size = from + 2
  @size = try take_number(packed, edit at)
  @quota = try take_number(packed, edit at)
  @portions.clear()
  for _ in 0..count {
    level = Size(try packed.get(at))
    at += 1
    @portions.push(Portion { level, work: try take_number(packed, edit at) })
  }

  at
}
