# Reviews
Bugs 1 to 3 below have since been fixed, and so has `paced put db k -h`.

## 2027-01-08, at 5e4aadd
Two bugs, neither of them in changing the cap. Their examples use the default settings, and this:

    load() { seq $1 $2 | awk '{ printf "put %016d %0100d\n", $1, 0 }'; }

### Bug 1. A batch wipes out another store, if that takes its folder's name while it's open
    paced init a; paced init b; load 1 30000 | paced batch b > /dev/null
    ln -s a current
    (sleep 1; echo 'put k v') | paced batch current &
    sleep 0.5; ln -sfn b current; wait
    paced scan b

**Right answer.** `b` still has its 30,000 entries. The batch opened and locked `a`, so it should
write there, or fail with exit code 4. Rule 16 says that no file that a store needs is ever removed.
Switching a link, or moving a backup into place, is an ordinary thing to do under an idle service.

**What it did.** The batch answered `ok` and exited with 0. `b` now has only `k v`, and nothing calls
it damaged. The next `paced merge b` removed its tables. `a` doesn't have the acknowledged `k`.

`mv a a.old; mv b a`, under `paced batch a`, loses `b`'s entries in the same way. When the batch had
already written something before the switch, it exited with 4 for a missing journal, and the other
store kept its entries.

### Bug 2. A steady load is refused, or stalls, after a sweep that was left unfinished
    paced init db; load 1 500000 | paced batch db > /dev/null
    paced merge db --all
    load 500001 500010 | paced batch db > /dev/null
    paced merge db --all --steps 4       # more (work 265984, debt 63739136)
    load 500011 1500000 | paced batch db > answers

**Right answer.** No refusals, and even charges, by rule 7 and SPEC.md's "so long stalls don't build
up". Without the second sweep, or with it finished, this load has no refusals, and no write does more
than 2,560 bytes of work, a hundredth of the cap. A sweep may be left at any step, and this is just
what a service does that sweeps in quiet moments and stops when writes come back.

**What it did.** It exited with 3. From line 524,289 on, 233 writes in a row got `refused: level 3
is full (quota 262144, work 262144)`. In all, 459 had the whole cap as their quota.

- With the cap raised to 1,073,741,824 before the last load, nothing is refused, but one 128-byte
  put does 10.9 MB of work, straight after one that did 1,664 bytes.
- With scattered keys, nothing is refused, but 466 writes each do over 100 KB.
- It grows with the store. The same kind of run on 100,000 entries had 37 refusals.
- It showed when little had been written between the two sweeps. The last release does it too.

A smaller case, through a batch, has 7 refusals:

    paced init db; load 1 20000 | paced batch db > /dev/null
    paced merge db --all; load 20001 20001 | paced batch db
    printf 'merge all\nmerge\n' | paced batch db
    load 20002 100000 | paced batch db | grep -c refused

### For the owner to decide
These look deliberate, and NOTES.md names all but the first, but each could hurt a user.
- A file of your own in the store's folder is removed without a word if it's named like one of the
  store's. `20270108.log` went at the next `put`.
- `paced put db k -h` prints the help, stores nothing, and exits with 0, which is to mean that the
  write is on disk. A script that leaves out `--` loses that write.
- Crashes can cost a tight cap many refusals. At a cap of 768, `load 1 100000` has none. With the
  batch killed after every 10,000 answers, it has 9,342.
- An older copy of a table, with the same size and last key, makes `get` print the old value and
  exit with 0.
- Damage to a journal's last frame, if its seal is lost too, drops an acknowledged write without a
  word. With the seal there, it's reported.
- `paced scan db | … | paced batch db`, to delete what a scan finds, waits 10 s and exits with 4 on
  a large store, though it can work on a small one.
- One entry of 213 bytes makes `paced cap db 100` fail, though the ticket allows all of `init`'s
  range. That's the open question in NOTES.md.

### Tried, with nothing else found
- 938 random stores of 12 batches each, against a plain map: puts, deletes, gets, steps, sweeps and
  changes of cap, with keys of zeros and 0xff bytes, and half of the batches killed. Most stores were
  begun by one of six earlier releases. Gets, scans, the cap, the report's rows, the lowest accepted
  cap and the size after a sweep were all right. Power losses weren't tried.
- The edges and spellings of N, as a command and as a line. CR LF, and keys that aren't UTF-8.
- The largest settings, an entry of 1 GiB, and one that's a byte larger.
- Three writers at once, beside changes of cap and sweeps. One store inside another.
- Each file of a store cut in half, and a copy made of hard links. The damage was named when read.

## 2027-01-08, at b56c7ee
A second review of the same code, which looked where the first didn't. It found one more bug.

### Bug 3. One entry that's nearly as large as the cap makes a steady load stall and be refused
This needs no sweep and no crash. It uses `load` from above, and the least cap that `paced cap`
itself offers:

    paced init db; paced put db 0 $(printf %08000d 0)
    paced cap db 4096       # the cap can't be below 8013, ...
    paced cap db 8013
    load 1 1000000 | paced batch db > answers

**Right answer.** No refusals, and even charges, by rule 7 and SPEC.md's "so long stalls don't build
up". Without the first put, this load has no refusals even at a cap of 4,096, and no write does more
than 2,176 bytes of work. The large entry should only cost one heavy write for each merge that takes
it. With the entry there and a cap of 9,013, none is refused and none has the whole cap as its quota.

**What it did.** It exited with 3, and refused 5,282 writes, as many as 3,208 in a row. The first was
line 295,671, with `refused: level 2 is full (quota 8013, work 7936)`. In all, 125,263 had the whole
cap as their quota. A cap of 8,213 still had 4,539 refusals.

It happens at the default settings too, with no change of cap, and the last release does the same:

    paced init db; printf 'put 0 %0260000d\n' 0 | paced batch db
    seq 60000 | awk '{ printf "put %016d %04000d\n", $1, 0 }' | paced batch db | grep -c refused

That has 318 refusals, and 528 writes in a row that each do over 200 KB of work. With a first value
of 250,000 bytes, none is refused, and no two writes in a row do that much.

- Small puts meet it too at the default settings, once the store is large. After one entry of exactly
  262,144 bytes, `load 1 6000000` had 568 refusals in a row.
- With scattered keys nothing was refused, but the stalls remain. In the first example, 123,573
  writes then had the whole cap as their quota.

### For the owner to decide
These look deliberate, but each could hurt a user.
- Damage to a journal can silently lose more than the last frame that NOTES.md allows for. A batch
  answered 150 lone puts and was killed. With the last 4 KB block that it wrote to its journal
  zeroed, 67 of them were gone, and `scan` and `put` gave no warning.
- While a scan's reader is slow, as in `paced scan db | less`, one waiting `put` holds up gets. One
  took 9.7 s in place of 0.004 s, and the `put` failed anyway.
- If `history` is deleted, writes fail with exit code 4, though gets work and no entry is lost. No
  command mends that.
- The last release says "the store is damaged" of a sound store that this one has written to.
  Someone who goes back a release might throw the store away.

### Tried, with nothing else found
- Power losses: 9,866 states of the disk, rebuilt from the built program's system calls in 400
  batches, with unsynced sectors and names kept or lost at random. Most batches began from an
  earlier one's crash. Each state had every answered write, charge and cap, and could be swept.
- 1,200 batches with signals, few file descriptors, or errors put into their opens, reads, writes,
  syncs, renames and removals. None lost an answered write. At a limit of under 45 descriptors, one
  exited with the runtime's 102 in place of 4.
- 200 batches whose input came in ragged pieces, timed around the pause of a millisecond, through
  pipes, sockets and terminals, half of them with a slow reader. Closed or full standard streams.
- Up to 48 writers beside a reader, 16 readers beside two writers, and two merges at once. None was
  kept out, and no get or put took more than about 2 s.
- Descending keys, queues, hot keys, overwrites, mass deletions and steps among the writes, at
  growths from 2 to 100. None was refused or stalled.
- A store of 1 GB with 256 descriptors, keys of 30,000 bytes, every code point beyond ASCII as an
  argument, and odd names for the folder.
- Two million puts give the same answers as in the last release, and take no longer.
