import system { FakeDisk }
import ./charge { Portion }
import ./helpers { Entry, db, deletion, folder_at, put }
import ./problem { Problem }

with Fs, Disk, FileInfo, FileControl = FakeDisk.new()

const sample = Journal { number: 1, size: 250, has_charges: true }

type Seen = accepted(Entry) | refused(Size)

const groups: List<List<Seen>> = [
  [:accepted(put("a", "")), :refused(1 << 40)],
  [:accepted(deletion("b"))],
  [:accepted(put("c", "three"))],
]

fn charge_for(seen: Seen) -> Charge {
  match seen {
    :accepted(written) => Charge {
      size: written.size(),
      quota: 5,
      portions: [Portion { level: 1, work: 7 }],
    }
    :refused(size) => Charge { size, refusal: :too_large(40) }
  }
}

// Writes a frame for each group, and syncs the first so many. Returns where each frame ends.
fn write_groups(synced: Int) -> List<Size> {
  io.save("db/1.journal", List.filled(sample.size, u8(0)))
  folder = db()
  var writer = Writer(folder), ends = List<Size>(), writes = 7
  for position, group in groups {
    var draft = Draft(sample.size)
    for seen in group {
      match seen {
        :accepted(written) => draft.add(:accepted(written.view()), charge_for(seen))
        :refused(size) => draft.add(:refused(size), charge_for(seen))
      }
    }

    frame = draft.take_frame(sample.file(), ends.last() else 0, writes)
    writer.write(frame)
    if position < synced { writer.sync() }
    ends.push(frame.at + frame.bytes.size)
    writes += group.size
  }

  ends
}

fn replayed(writes: Int = 7) -> List<Seen> {
  var seen = List<Seen>()
  replay([sample.open(db())], writes, 16, (record, charge) => {
    seen.push(match record {
      :accepted(written) => :accepted(Entry.of(written))
      :refused(size) => :refused(size)
    })

    expect charge == charge_for(seen[seen.size - 1])
  })

  seen
}

test "a changed byte is damage in a synced frame, and a torn write in any other" {
  io.make_folders("db")
  synced = each(1, 3)
  ends = write_groups(synced)
  expect replayed() == groups.flatten()

  at = each(0..sample.size)
  var changed = io.read("db/1.journal")
  changed[at] ^= 0x10
  io.save("db/1.journal", changed)

  whole = ends.count(end => end - stamp_size <= at)
  if whole == groups.size or ends.any(end => end - stamp_size <= at < end) {
    expect replayed() == groups.flatten()
  } else if whole < synced {
    expect replayed() fails Problem.damaged("1.journal")
  } else {
    expect replayed() == groups[..whole].flatten()
  }
}

test "a journal that's cut short, or that doesn't follow on from the manifest, is damaged" {
  io.make_folders("db")
  _ = write_groups(3)
  expect replayed(writes: 6) fails Problem.damaged("1.journal")
  io.save("db/1.journal", io.read("db/1.journal")[..each(0, 50, 249)])
  expect replayed() fails Problem.damaged("1.journal")
}

test "a bad frame's stamp is found, even where it spans two of the search's reads" {
  large = Journal { number: 1, size: search_bytes + 100 }
  at = search_bytes - each(0..=stamp_size)
  file = io.open_to_write("1.journal")
  file.resize(large.size)
  file.write_at(at, stamp(at))
  expect replay([large.open(folder_at("."))], 0, 16, (_, _) => {}) fails Problem.damaged(
    "1.journal"
  )
}
