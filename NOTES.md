# Notes

## Open questions
- **How long should the report remember?** The spec asks for "the work charged to each write", so
  the store keeps a record of every write for good. That file only grows, even if the data doesn't.
- **Should a refused write pay?** Here it does its merge work before it's judged. Nothing merges in
  the background, so a full store would otherwise refuse every write forever.

## Rules that must always hold
1. No write does more merge work than the cap.
2. No level is ever overfilled. A write that would overfill one is refused, and no write is refused
   if there's room for it.
3. A refused write is never logged, so it never shows up later.
4. Merge work goes first to the level that's closest to blocking.
5. A read gives the latest accepted write, however far along the merges are.
6. An acknowledged write survives a crash, and a half-finished merge resumes from its boundary.
7. Each write pays its fair share, so a steady load never builds up a stall, and a refused write
   gets in if it's tried again often enough.
