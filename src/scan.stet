// Reads several sorted inputs as one, giving the newest entry of each key, in order.

import ./cursor { Cursor }
import ./files { Files }
import ./reader { Span }

// Some entries in memory, and then those of the spans.
pub data Input { front: Cursor, spans: Deque<Span> = Deque() }

pub fn Input.in_memory(take records: List<u8>) -> Input { Input { front: Cursor.over(records) } }

// Returns false if the input has to be refilled before it's used again.
inline fn Input.advance(edit self) -> Bool {
  @front.advance()
  not @front.is_empty() or @spans.is_empty()
}

// Makes sure that the front has the first entry from `from` on, unless there's none.
fn Input.refill(edit self, edit disk: Files, from: [u8]) {
  loop {
    while not @front.is_empty() and @front.key() < from { @front.advance() }
    if not @front.is_empty() { return }
    edit span = @spans.first() else return
    @front = disk.read_entries(span.file, span.from, span.to, span.bounds)
    span.from += @front.rest().size
    if span.from == span.to { @spans.pop_front() }
  }
}

// Reads all that's left, and returns the size of the largest entry, or 0 if there's none.
pub fn Input.largest_entry(edit self, edit disk: Files) -> Size {
  var largest: Size = 0
  loop {
    @refill(edit disk, from: [])
    if @front.is_empty() { return largest }
    largest = max(largest, @front.size)
    @front.advance()
  }
}

pub type Scan {
  inputs: List<Input>,  // from newest to oldest
  order: List<Size>,    // the inputs by their next keys, no two of which are the same
  from: List<u8>,
  before: List<u8>?,
  pub readonly has_ended: Bool = false,
}

// A scan from `from` until just before `before`.
pub fn Scan.new(take inputs: List<Input>, take from: List<u8>, take before: List<u8>?) -> Scan {
  Scan { order: List.filled_by(inputs.size, position => Size(position)), inputs, from, before }
}

// Reads what the next `step` needs from the disk.
pub fn Scan.load(edit self, edit disk: Files) {
  while not @try_to_load(edit disk) {}
}

// Calls `visit` with each key and its value, until it has to load more.
pub simd fn Scan.step(edit self, visit: fn([u8], [u8])) {
  loop {
    edit least = @inputs[@order[0]]
    if least.front.is_empty() { break }
    newest = least.front.view()
    if @before is some(end) and newest.key >= end[..] { break }
    if newest.value is some(value) { visit(newest.key, value) }
    if not least.advance() or not sink(edit @inputs, edit @order) { return }
  }

  @has_ended = true
}

// Refills the inputs and sorts them. Returns false if that emptied one again.
fn Scan.try_to_load(edit self, edit disk: Files) -> Bool {
  for edit input in @inputs { input.refill(edit disk, @from) }
  for rank in reverse 0..@order.size {
    if not sink(edit @inputs, edit @order[rank..]) { return false }
  }

  true
}

// Moves the first of `order` to its place among the others. If it meets the same key, the older of
// the two inputs skips its entry, and goes on in its place. Returns false if that emptied it.
inline fn sink(edit inputs: [Input], edit order: [Size]) -> Bool {
  for rank in 1..order.size {
    (moving, other) = (order[rank - 1], order[rank])
    match inputs[moving].front.order(inputs[other].front) {
      :before => break
      :after => (order[rank - 1], order[rank]) = (other, moving)
      :same => {
        (order[rank - 1], order[rank]) = (min(moving, other), max(moving, other))
        if not inputs[order[rank]].advance() { return false }
      }
    }
  }

  true
}
