# Reviews

## 2027-01-09, at 8916afa

One small bug, in timing. I found no wrong answer, lost line or panic.

Steps are separated here by semicolons, and the seed is 1.

### Bug: on a healthy network, a batched watch tells a loss sooner than it promises

    list elm 5 R; watch every 60s; wait 103ms; list oak 6 R; wait 100ms; withdraw elm; wait 2s

- **Right:** `#2 loses elm` comes at least 850ms after the withdrawal's commit. NOTES.md says "On a
  healthy network, that's 850ms to 1s after the commit", and this scenario has no fault.
- **Seen:** #4 is done at 274ms, and the loss is told at 1032ms, which is 758ms later. It brings
  `#2 gains oak` with it.
- With `watch every 1s`, both lines still come at 1032ms, though their batch is due at 1039ms, only
  765ms after #4 is done.
- It's common in a busy neighborhood. With 20 to 32 listings one after another before the
  withdrawal, the loss came in under 850ms in 105 of 300 runs, and never in under 758ms.

The harm is slight: the buyer is interrupted up to about 90ms early, or just ahead of a batch.

### For the owner to decide

Each of these is as README.md or NOTES.md says, but could hurt a user.

1. **Batches don't quiet a watch whose homes are leaving.** The ticket has lines come only at
   multiples of TIME, but rule 12 was put first (the first open question in NOTES.md). I gave
   `watch every 60s ..600` a first answer of 41 homes, and raised one's price to $700 every 1.4s.
   It interrupted its buyer 41 times in that minute, just as in the ticket's complaint, though no
   home was withdrawn.
2. **A misplaced `every` or range can silently become part of the neighborhood.**
   `watch in Riverside every 5m` is accepted, and never tells of a home in Riverside. So are
   `every 1.5s` and `every 10 s` in that place, while `watch every 5m` is refused.
   `search in Riverside every 10s` and `search in Riverside ..600` show no homes, and exit with 0.
3. **A `#` cuts a neighborhood's name short.** After `list a 1 Ward #3; list b 1 Ward #4`,
   `search in Ward #3` shows both homes, in "Ward".
4. **A mistyped withdrawal is called done.** `list elm 5 R; withdraw Elm; search` says that #2 is
   done, and still shows elm. Nothing says that no such home was listed.
5. **No one is told what became of an unconfirmed change.** After
   `list elm 5 R; lose 100%; withdraw elm; heal; wait 10s; search`, elm is still on the market.
   After `crash n3; crash n4; crash n5; list oak 1 R; restart; wait 1s; search`, oak is listed. Each
   change was told only as "unconfirmed after 5000ms, and may yet happen".

### What I tried

- 10,000 random scenarios from a generator of my own, on 3 to 7 nodes, with every kind of fault and
  delays of up to 1.3s. A separate checker worked out each answer and line from the story's
  receipts, and checked batch times, rule 12, endings, and that all requests finish after healing.
  Each was run again with plain watches, for the same lines, doubts and totals. That was 90,000
  answers and 155,000 lines, and it found only the bug above.
- 3,000 scenarios with a troubled minority of followers, in which n1 always stayed leader, and 2,000
  that lose the leader, down to a bare majority of 99 nodes. The slowest change then took 2.4s.
- `stress` with 3,000 runs of 300 steps, on 3, 5 and 8 nodes.
- The largest prices, times and intervals, a patience under 1ms, `unwatch` before a first answer,
  CR LF, a byte order mark (refused), non-ASCII names, bad UTF-8, an empty script, a folder, a full
  disk, and a story piped back in.
- Large inputs: a simulated day of watching (17s), 1,000 batched watches of 1,000 changes (2s), and
  a search of 100,000 homes that waits 4s (4s). The heaviest was 100 searches of 10,000 homes that
  each wait 2s, at 16s and 1.2GB.

### What's called proved

In scratch copies, `stet prove` still passed with each of these slips in src/client.stet. The
committed code has none of them, and README.md now calls these jobs only tested.

- Every plain watch saves up its lines for 10s.
- When any watch falls into doubt or ends, every plain watch is dropped without a last line.
- A batch that's due isn't told while its watch is in doubt.
