# Notes
README.md explains the terms. Merge work is **sealed** once a commit has saved it.

## Rules that must always hold
1. No write or step does more merge work than the cap that's in force when it comes. Nothing else
   merges, not even a recovery. The one exception is a store that was left killed with a chargeless
   journal (src/legacy.stet), until its first write, `merge` or `cap`.
2. No level is ever overfilled. A write within the size limit is refused just when it would overfill
   one. It's then never logged, so it never shows up later.
3. Merge work goes first to the level that's closest to blocking, and a write does all that it owes
   unless the cap stops it. A step owes all of the debt, and takes headroom from no level.
4. Each write pays its fair share, so a steady load never builds up a stall, and a refused write
   gets in if it's tried again often enough. That holds wherever a sweep has been left, and with an
   entry as large as the cap in the store.
5. A read gives the latest accepted write, however far along the merges and steps are.
6. An answered write survives a crash with the charge that its answer gave, and so does an answered
   change of cap. Nothing survives without the writes and changes of cap that came before it, and
   none is ever saved in part. A line that was cut off never changes the store.
7. Wherever a command is killed or interrupted, every later command works, and a half-finished merge
   or sweep resumes from what was last sealed. No file that the store still needs is ever removed.
8. The steps' work and the sweep's place are sealed before `paced merge` answers, and before a batch
   answers `merge all` or says `done`. At other times, a crash loses at most 64,000,000 bytes of the
   steps' work, plus one step.
9. Steps alone always reach `done`. By then, the files that they made needless are gone, and so are
   those that a crash left. After a sweep with no writes during it, the levels hold just the live
   entries.
10. The cap is never below an entry that a merge may have to take, and no other cap in the range is
    refused. One that's refused changes nothing. Setting it merges nothing, and leaves the merges,
    the sweep, the credit, and the report's totals and rows as they were.
11. The report's totals count every write, however few it lists.
12. A command changes only the store that it opened, and every write that it answers is in that
    store.
13. A store that an earlier build wrote or left killed opens as it is. So every build hashes keys
    alike, and a write that's made again from a chargeless journal is charged, and accepted or
    refused, just as it first was.

## Other rules
### Writes and steps
- A write pays only for the merges that had begun when it came, even if it's then refused with some
  of its cap unspent. If its shares come to more than the cap, it leaves the rest to the writes
  after it. If it came just as a merge was due, a few of those may be charged the cap, or refused.
- A deletion is a write, whether or not the key exists. Overwritten entries count against level 0
  until its merge begins. An overwritten or deleted entry holds the cap up until a merge has dropped
  it, unless it was overwritten while still in the buffer.
- A step isn't a write. It has no number or row in the report, doesn't affect a batch's exit code,
  and doesn't change a level's credit.
- Writes pay for a sweep's merges, but never move it on or send it back. It lasts from one command
  to the next until a step says `done`, and starting another starts again from level 0.
- A `merge` with nothing to do writes nothing. Ending a sweep counts as something to do, and so does
  clearing up after a crash.
- After a crash, merging that wasn't sealed is debt again. The report counts a write's work both
  times, but drops the undone work from `idle work`. The writes that follow may be charged up to the
  cap, with as little as a quarter of the usual headroom, so a load that needs most of the cap may
  see refusals.

### Changing the cap
- `paced cap` takes its turn as a write does, and first recovers the store after a crash. A batch's
  `cap N` holds from the next line. Either one commits before it answers, even if N is the present
  cap. A cap that isn't accepted gets no answer, and in a batch it's a bad line.
- Lowering the cap may read the whole store, and other requests wait for that. It only does so if
  the store has held an entry above the new cap since it was last read for this, or if it's from a
  build that kept no track of that and has never been read.

### The report
- Rows keep their original numbers, and `--last M` lists the latest M of those that `--history`
  keeps. A write that was too large has a row too, whose `refused: over N bytes` gives the limit
  that was in force for it. `idle work` is left out while it's 0.
- With `--history N`, the record of charges takes at most the space of 2N writes' charges, plus
  1 MB, even while a batch is open, and no write waits for it to be rewritten. A store from before
  that option has the default N, and may keep its extra space until a million more writes have come.

### Arguments, batches and output
- `put`, `delete` and `get` give help only if `-h` or `--help` is their sole argument. Among others,
  and before any `--`, it's a bad argument, and standard error says to put `--` first.
- In a batch, `get` answers `found VALUE` or `missing`. A batch skips empty lines, and carries on
  after a refusal. Its exit code is 2 if any line or write was bad, and otherwise 3 if any write was
  refused.
- A batch stops at a bad line, and keeps what came before it. A last line with no newline is bad,
  whatever it asks. It isn't answered or counted as a write, and standard error gives its number.
- While requests keep coming with no pause of a millisecond, a batch may save up their answers for a
  tenth of a second, and then for as long as a commit takes.
- A write or a change of cap that ends with exit code 4 may or may not have been saved. A batch that
  ends so may have saved some of those after its last answer.
- Output that can't be written gives exit code 4. But `get`, `scan` and `report` end quietly with
  141 if their reader has gone, as after `| head`.

### Taking turns
- Writers aren't served in any order among themselves. One that has to wait, or a long
  `paced merge`, makes an empty file, .turnstile, which stays in the folder.
- `paced merge` lets a waiting command in within a second, at the default settings, and then carries
  on with the store as it finds it. If it's kept out for 10 seconds, it keeps its work, prints no
  answer and exits with 4.

### The folder
- `init` needs a folder that's new, or empty but for hidden files. The folder may be a link, but the
  files in it may not.
- If a store's folder is moved, or another takes its name, a command that has opened it carries on
  there, even one that's waiting for its turn. It may exit with 4 if the folder is removed, or if
  it's replaced in the instant that a batch is opening it.
- A folder with no manifest is a damaged store if it has a file, not a folder, with one of the
  store's names. Every command but `init` then exits with 4, names `manifest` and removes nothing.
  Any other folder without one is "no store".
- The store removes `history` and `N.history` as they age. They mustn't be deleted by hand, or
  writes may fail with exit code 4, and no command mends that.
- A batch that has changed the store keeps two journals in the folder until it ends. Each is a
  sparse file of half the buffer, from 2 KiB to 32 MiB, and isn't part of the record of charges.
- Even at `done`, a file that the store needs may have unsealed bytes at its end after a crash.
  They're never read, and go when the file is next added to or removed. If a batch answers a `get`
  together with `done`, the disk may free the needless files' space a moment later.
- Damage is reported with the file's name when it's read, and is never skipped or repaired. Besides
  a journal's lost end, which README.md gives, one kind can go unnoticed. An entry's checksum
  doesn't cover its place, so an older copy of a table with the same size and last key gives old
  values, and a scan or a merge may use the start of a wrong table before its end shows it up.
- Once this build has written to a store, a release with an older format can't open it, and may call
  it damaged.
