// The tree's part in recovering a chargeless journal, which legacy.stet explains.
part of tree

// Makes a write again as it was first made, which is like `write` but never works ahead. Of a
// refused write, the journal has just the size, which is all that its merging depends on.
pub fn Tree.redo(edit self, edit disk: Files, record: Record) -> Charge {
  proved require @is_sound()
  claim if succeeds { @is_sound() and result.size == record.size() }

  // It pays once, as much as it owes and the cap allows, and the most urgent level first.
  spec redone = Payer.redone_write(record.size())
  claim if succeeds { result.work() <= @config.cap and result.quota <= @config.cap }
  claim Tree.pay.calls.size <= 1
  claim if succeeds {
    every Tree.pay(paid, _, _, _) returned portions {
      result.portions == portions
        and result.quota == pacing.quota(old @gauges, record.size(), @config.cap)
        and paid.has_paid_all_it_can(portions, old @gauges, redone)
    }
  }

  claim if succeeds { is_most_urgent_first(result.portions, old @gauges, redone) }

  // A write within the size limit pays, and is then judged by the room that there is.
  spec limit = min(old @config.cap, old @config.buffer / 4)
  spec is_too_large = record.size() > limit
  claim if succeeds { (result.refusal is some(:too_large(_))) == is_too_large }
  claim if succeeds and result.refusal is some(:too_large(stated)) { stated == limit }
  claim if succeeds { (Tree.pay returned _) == not is_too_large }
  claim if succeeds {
    every Tree.pay(paid, _, _, _) returned _ {
      (result.refusal is none) == paid.has_room_for(record.size())
        and if result.refusal is some(:full(number)) {
          paid.is_uppermost_full(number, record.size())
        }
    }
  }

  claim if succeeds and not is_too_large and (old self).has_room_for(record.size()) {
    result.refusal is none
  }

  // It's logged only if it was accepted the first time, and has been found to fit again.
  spec was_accepted = record is :accepted(_)
  claim if succeeds {
    (was_accepted and result.refusal is none) == (Buffer.log called)
  }

  claim before Buffer.log(_, logged, _) {
    record == :accepted(logged)
      and last pacing.overfilled_by(write_size: logged.size()) returned none
  }

  claim if succeeds {
    @entry_bound
      == if was_accepted and result.refusal is none {
        max(old @entry_bound, record.size())
      } else {
        old @entry_bound
      }
  }

  // It leaves any sweep where it was, and no merge waiting to begin.
  claim @idle == old @idle
  claim never uses Tree.begin_merge except [Tree.begin_merges]
  claim if succeeds and not is_too_large {
    every number in 0..=@levels.size { not @is_due_to_merge(number) }
  }

  size = record.size()
  if size > @config.max_write_size() {
    return Charge { size, refusal: :too_large(@config.max_write_size()) }
  }

  var charge = Charge { size, quota: pacing.quota(@gauges, size, @config.cap) }
  charge.portions = @pay(edit disk, :redone_write(size), [])
  @measure()
  if pacing.overfilled_by(@gauges, size) is some(level) {
    prove @is_uppermost_full(level, size)
    charge.refusal = :full(level)
  } else if record is :accepted(written) {
    @log(written, disk.hash(written.key))
  }

  @begin_merges(edit disk)
  charge
}
