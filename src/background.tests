import system { FakeDisk }
import ./helpers { db }
import ./saver { Commit }

with Fs, Disk, FileInfo, FileControl = FakeDisk.new()

fn empty_group() -> Group { Group { frame: none, answers: Answers(), retired_files: [] } }

fn empty_commit() -> PendingCommit? {
  var saver = Saver()
  commit = Commit { manifest: [], dead: [], unindexed: [], seed: 0, is_beside_journal: true }
  saver.run(db(), :commit(commit))
}

// What the threads can do to the queues, in any order.
type Step = send_group | take_groups | answer_groups | begin_commit | finish_commit

test "a commit waits for the groups that were sent before it, and for no others" (
  steps: List<Step>,
) {
  var queues = Queues(), queued = List<Int>(), taken = List<Int>(), awaited: List<Int>? = none
  for number, step in steps {
    match step {
      :send_group => {
        queues.add_group(empty_group())
        queued.push(number)
      }
      :take_groups => if taken.is_empty() and queues.next_groups() is some(:ok(groups)) {
        taken = queued.take()
        expect groups.size == taken.size
      }
      :answer_groups => expect queues.end_groups(taken.take().size, 0) == (awaited is not none)
      :begin_commit => if awaited is none {
        queues.end_job(empty_commit())
        awaited = taken + queued
      }
      :finish_commit => {
        is_free = awaited is some(groups) and not groups.any(group => (taken + queued).has(group))
        expect (queues.next_commit() is not none) == is_free
        if is_free { awaited = none }
      }
    }
  }
}
