# How the code is laid out
This page is for a programmer. [README.md](README.md) has the rules for charges and their terms,
which the code uses too, and [NOTES.md](NOTES.md) has the rules that must hold.

## The files in src/
| Job | Files |
|-|-|
| The commands | main, request, batch, answers, background, merging, report, digits |
| The engine, and what it saves | store, state, checkpoints, interruptible, config, problem |
| Pacing | pacing has the rules, tree applies them, and charge and history record them |
| Levels and merges | buffer, level, source, run, window, cursor |
| Gets and scans | lookup, scan, index, chains, keys |
| Taking turns at a store | folders, turns |
| Its files | files, file_id, manifest, inventory, open_files, reader |
| Writing to them | outbox, saver, journal |
| The format of an entry | entry, stored |
| Old stores | legacy, which lists each old format with its code and fixtures, and tree_legacy |
| The terms that claims use | the files that end in _specs.stet |

Each x.tests is about x.stet, if there's one. The tests in main.tests and scenes/ run the real main
on a simulated machine. model.tests is a plain store that the real one is compared with, so it and
the spec functions must never share code with what they check.

The scripts in test/ run the built program, by way of test/helpers.py. Those in slow/ are run by
hand. src/main.counts is a profile that makes a build about 5% faster, so after a large change,
record it again as slow/record_profile.py says.

## How the store is kept
- **Slices.** Each slice adds checksummed entries to a merge's output, and moves its boundary key.
  A read looks in the output for a key up to the boundary, and in the inputs for one past it. A
  **chunk** is the part of a table or a buffer that a merge has in memory.
- **Tables.** A level is a **run** of sorted files of 1 to 4 MiB, each with a hash index for gets.
  The small levels are rewritten so often that they wait in memory for a commit.
- **Commits.** A commit syncs the files and then replaces the **manifest**, which says which files,
  and how much of each, belong to the store. That **seals** the merging so far, whether writes or
  steps did it, and the word has no other use. `put` and `delete` each commit.
- **The journal.** A batch answers sooner than a commit could. A **group** is the requests that it
  answers together, and the group's writes and charges go in the journal as one **frame**. A frame
  gets a **stamp** once it's synced, which tells damage from a torn write.
- **The allowance.** The journal may take three quarters of the least headroom that the last commit
  had, which is about 400 KB at the default settings. Writes that it can't take are answered after
  the next commit, and the batch goes on serving meanwhile.
- **Steps** aren't journaled. A commit seals them for `merge all` and for `done`, and after each
  16 MB of their work. A batch may hold a step's output in memory, which only matters if the cap is
  very large.
- **Setting the cap** isn't journaled either, and no write is until its commit has finished. The
  manifest has a bound on the entries' sizes, and only a cap below that needs them to be read.
- **Recovery.** After a crash, the journal's writes go into the last commit's buffer, where they're
  sure to fit. A journal with more is named as damaged. Nothing is merged, so the slices since that
  commit are debt again. The next commit removes the files that the crash left, and no new file
  takes their numbers.
- **History.** The charges are in about nine files, and a commit removes the oldest once none of
  its writes is listed.
- **Threads.** A batch has three more threads, which write tables, sync the journal and print the
  answers, and finish commits. None of them merges.

## What's checked as files are read
A file is named as damaged unless all of these hold:
- Each entry, chunk, index, log, frame and manifest has the right checksum.
- A table's keys ascend to its recorded last key. In a scan or a merge, they start after the
  boundary or the table before it.
- A saved index leads to that last key, and only to entries that it could have listed.
- A log's writes, the history's batches and a journal's frames are in order. src/legacy.stet has the
  old formats for which that can't be checked.

A merge also panics if a key that it writes is out of order, or an input has fewer entries than it
counts.
