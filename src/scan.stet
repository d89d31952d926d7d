// Reads several sorted inputs as one, giving the newest entry of each key, in order.

import ./cursor { Cursor }
import ./files { Files, Span }

// Some entries in memory, and then those of the spans.
pub data Input { front: Cursor, spans: Deque<Span> = Deque() }

pub fn Input.in_memory(take records: List<u8>) -> Input { Input { front: Cursor.over(records) } }

inline fn Input.advance(edit self, edit disk: Files) {
  @front.advance()
  if @front.is_empty() { @refill(edit disk) }
}

fn Input.refill(edit self, edit disk: Files) {
  edit span = @spans.first() else return
  @front = disk.read_entries(span.file, span.from, span.to)
  span.from += @front.rest().size
  if span.from == span.to { @spans.pop_front() }
}

// Calls `visit` with each key and its value, from `from` until just before `before`. The inputs go
// from newest to oldest.
pub fn each_pair<E>(
  edit disk: Files,
  take inputs: List<Input>,
  from: [u8],
  before: List<u8>?,
  visit: fn([u8], [u8]) fails E,
) {
  for edit input in inputs {
    if input.front.is_empty() { input.refill(edit disk) }
    while not input.front.is_empty() and input.front.key() < from { input.advance(edit disk) }
  }

  // The inputs are kept in the order of their next keys, and no two of those are the same.
  var order = List.filled_by(inputs.size, position => Size(position))
  for rank in reverse 0..order.size { sink(edit disk, edit inputs, edit order[rank..]) }

  while order.first() is some(least) and not inputs[least].front.is_empty() {
    newest = inputs[least].front.view()
    if before is some(end) and newest.key >= end[..] { return }
    if newest.value is some(value) { visit(newest.key, value) }
    inputs[least].advance(edit disk)
    sink(edit disk, edit inputs, edit order)
  }
}

// Moves the first of `order` to its place among the others. If it meets the same key, the older of
// the two inputs skips its entry, and goes on in its place.
inline fn sink(edit disk: Files, edit inputs: [Input], edit order: [Size]) {
  for rank in 1..order.size {
    (moving, other) = (order[rank - 1], order[rank])
    match inputs[moving].front.order(inputs[other].front) {
      :before => return
      :after => (order[rank - 1], order[rank]) = (other, moving)
      :same => {
        (order[rank - 1], order[rank]) = (min(moving, other), max(moving, other))
        inputs[order[rank]].advance(edit disk)
      }
    }
  }
}
