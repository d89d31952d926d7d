import system { FakeDisk }
import ./charge { Portion }

with Fs, Disk, FileInfo, FileControl = FakeDisk.new()

fn numbered(n: Size) -> Charge {
  portions: List<Portion> = [Portion { level: 2, work: n }, Portion { level: 0, work: 1 }]
  Charge { size: 10, quota: n, portions, refusal: if n % 100 == 0 { :full(2) } else { none } }
}

test "every charge is kept, across batches, and the totals add them up" {
  var disk = files.create("db"), history = History()
  charges = List.filled_by(2100, n => numbered(n))
  for charged in charges { history.record(edit disk, charged) }

  var seen = List<Charge>(), bookmark = Bookmark()
  while history.next_charges(edit disk, edit bookmark) is some(batch) {
    batch.each((number, charged) => {
      seen.push(charged)
      expect number == seen.size
    })
  }

  expect seen == charges
  expect history.totals == Totals {
    writes: 2100,
    refusals: 21,
    accepted_bytes: 20_790,
    work: 2_206_050,
    most_work: 2100,
  }
}
