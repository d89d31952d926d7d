# Notes

## Open questions
None.

## Rules that must always hold
1. No write or step does more merge work than the cap that's in force when it comes, even the first
   after a crash.
2. No level is ever overfilled. A write that would overfill one is refused, and no write is refused
   if there's room for it.
3. A refused write is never logged, so it never shows up later.
4. Merge work goes first to the level that's closest to blocking, and a write does all that it owes
   unless the cap stops it. A step owes all of the debt.
5. A read gives the latest accepted write, however far along the merges are.
6. An acknowledged write survives a crash, with the charge that its answer gave, wherever among the
   steps it falls. A half-finished merge or sweep resumes from what was last sealed.
7. Each write pays its fair share, so a steady load never builds up a stall, and a refused write
   gets in if it's tried again often enough. That holds wherever a sweep has been left, and with an
   entry as large as the cap in the store.
8. A recovery merges nothing, so a command merges only what its writes and steps show as `work`. The
   one exception is a store that an earlier build left killed, until its first write, `merge` or
   `cap`.
9. Every build hashes keys alike, since saved indexes depend on that. A write that's made again from
   an earlier build's journal is charged, and accepted or refused, just as that build did it.
10. The report's totals count every write, however few it lists.
11. A line that was cut off never changes the store.
12. No step takes headroom from a level, or changes what any read gives.
13. Steps alone always reach `done`. After a sweep with no writes during it, the levels hold just
    the live entries.
14. The steps' work and the sweep's place are sealed before `paced merge` answers, and before a
    batch answers `merge all` or says `done`. At other times, a crash loses at most 64,000,000 bytes
    of the steps' work, plus one step.
15. By `done`, the files that the steps made needless are gone, and so are those that a crash left.
16. Wherever a command is killed or interrupted, every later command works. No file that the store
    still needs is ever removed.
17. The cap is never below an entry that a merge may have to take. No other cap in the range is
    refused, and one that's refused changes nothing.
18. Once it's answered, a change of cap survives a crash, along with the writes answered before it.
    A write that came after it never survives without it.
19. Setting the cap merges nothing, and leaves the merges, the sweep, the writes' credit, and the
    report's totals and rows as they were.
20. A command changes only the store that it opened, and every write that it answers is in that
    store.

## Other rules
- The settings are fixed when a store is created, apart from the cap. By default the cap is 256 KiB,
  the buffer is 1 MiB and the growth is 4.
- `paced cap` takes its turn as a write does, and a batch's `cap N` holds from the next line. N is
  from 16 to 1,073,741,824. Either one commits before it answers, even if N is the present cap.
- A cap that isn't accepted gets no answer, and exits with 2. In a batch it's a bad line. If it's
  below an entry, standard error gives the size of the largest, which is the least cap that will do.
  After a crash, the store is still recovered first, as it is by any command that may write.
- A deletion is an entry too, and an overwritten or deleted entry holds the cap up until a merge has
  dropped it, as a sweep does. One that was overwritten while still in the buffer never does.
- Lowering the cap may read the whole store, and other requests wait for that. It only does so if
  the store has held an entry above the new cap since it was last read for this, or if it's from an
  earlier release and has never been.
- A row that says `refused: over N bytes` gives the limit that was in force for that write.
- `--history N` is from 0 to 1,000,000,000. It's 1,000,000 by default, and for a store that an
  earlier release created. The report lists the latest N writes, accepted or refused, under their
  original numbers, and `--last M` lists the latest M of those.
- The record of charges takes at most the space of 2N writes' charges, plus 1 MB, even while a batch
  is open, and no write waits for it to be rewritten. A store from an earlier release may keep its
  extra space until a million more writes have come.
- The charges are in the files `history` and `N.history`, which the store removes as they age. They
  mustn't be deleted by hand.
- A write can't be larger than the cap in force, or than a quarter of the buffer. One that is does
  no merge work, and is listed among the refusals.
- A write that's refused for lack of room still pays, or a full store would refuse writes forever.
- A write pays only for the merges that had begun when it came, even if it's then refused with some
  of its cap unspent.
- A write whose shares come to more than the cap, as a very large one's do, leaves the rest to the
  writes after it. If it came just as a merge was due, a few of those may be charged the cap, or
  even be refused.
- Only writes and steps do merge work. Reads don't, and a store keeps its debt until it's asked.
- A step isn't a write. It has no number or row in the report, doesn't affect a batch's exit code,
  and leaves the writes' credit for work done ahead as it was.
- Writes pay for a sweep's merges, but never move it on or send it back. It lasts from one command
  to the next until a step says `done`, and starting another starts again from level 0.
- A `merge` with nothing to do writes nothing. Ending a sweep counts as something to do, and so does
  clearing up after a crash, which may have left a journal or needless files.
- `paced merge` lets a waiting command in within a second, at the default settings. It then carries
  on with the store as it finds it. If it's kept out for 10 seconds, it keeps its work, prints no
  answer and exits with 4.
- If a batch answers a `get` together with `done`, the needless files have left the folder by then,
  but the disk may free the last of their space a moment later.
- A file that the store still needs may have unsealed bytes at its end after a crash, even at
  `done`. They're never read, and go when the file is next added to or removed.
- `idle work` is left out of the report while it's 0, and drops any work that a crash has undone.
- After a crash, merging that wasn't sealed is debt again, and the report counts a write's work
  both times. The writes that follow may be charged up to the cap, with as little as a quarter of
  the usual headroom, so a load that needs most of the cap may see refusals.
- If two levels have the same headroom, the upper one goes first. If a write would overfill several
  levels, its refusal names the uppermost.
- Overwritten entries count against level 0 until its merge begins, since they're still in its log.
- A deletion is a write, whether or not the key exists. Its space comes back as merges pass over it.
- In the command, a key is one word and a value is one line, which may be empty. Keys sort by bytes.
  Put `--` before a key or a value that may begin with `-`, or it can be taken for an option.
- `put`, `delete` and `get` give help only if `-h` or `--help` is their sole argument. Among others,
  and before any `--`, it's a bad argument, and standard error says to put `--` first.
- In a batch, `get` answers `found VALUE` or `missing`. A batch skips empty lines, carries on after
  a refusal, and stops at a line that isn't a request, keeping what came before it. Its exit code
  is 2 if any line or write was bad, and otherwise 3 if any write was refused.
- A last line with no newline is a bad line, whatever it asks. It isn't carried out, answered or
  counted as a write, and standard error gives its number.
- While requests keep coming with no pause of a millisecond, a batch may save up their answers for a
  tenth of a second, and then for as long as a commit takes.
- Any number of commands may read a store at once, but one that writes has it alone, and a batch
  has it until its input ends. A command gives up after waiting 10 seconds for its turn.
- A writer that's waiting holds back the readers that come after it, by a lock on an empty file,
  .turnstile, which stays in the folder. A long `paced merge` makes that file too, to see who's
  waiting. Writers aren't served in any order among themselves.
- If a store's folder is moved, or another takes its name, a command that has opened it carries on
  there, even one that's waiting for its turn. It may exit with 4 if the folder is removed, or if
  it's replaced in the instant that a batch is opening it.
- The store's folder may be a link, but the files in it may not.
- A folder with no manifest is a damaged store if it has a file, not a folder, that's named as a
  store's tables, logs, journals or history are. Every command but `init` then exits with 4, names
  `manifest` and removes nothing. Any other folder without one is "no store".
- `init` needs a folder that's new, or empty but for hidden files.
- A write or a change of cap that ends with exit code 4 may or may not have been saved, but never in
  part. A batch that ends so may have saved some of those after its last answer, in order and with
  no gaps.
- Output that can't be written gives exit code 4. But `get`, `scan` and `report` end quietly with
  141 if their reader has gone, as after `| head`.
- Damage is reported with the file's name when it's read, and is never skipped or repaired. Two
  kinds can go unnoticed. After a crash, damage that wipes out a journal's end looks like a torn
  write, and loses every write in that part. And an entry's checksum doesn't cover its place, so an
  older copy of a table with the same size and last key gives old values, and a scan or a merge may
  use the start of a wrong table before its end shows it up.
- A batch that has changed the store keeps two journals in the folder until it ends. Each is a
  sparse file of half the buffer, from 2 KiB to 32 MiB. They have copies of the latest charges,
  which don't count toward the record's space.
- A store from an earlier release opens as it is. Once it has been written to, that release can't
  open it.
