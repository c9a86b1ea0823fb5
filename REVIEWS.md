# Reviews

## 2027-01-09, a second review, at 139b712

One small bug, in keeping a healthy leader. I found no wrong answer, lost change or panic. The code
is as it was for the review below, whose bug and questions are still open.

Steps are separated here by semicolons.

### Bug: two returning followers can unseat a healthy leader

    isolate n4; isolate n5; elect n4; elect n5; elect n5; wait 1s; heal; wait 100ms; crash n2; crash n3; wait 2s

- **Right:** n1 stays leader. At every moment it reaches two followers with no faults, so it's
  healthy by rule 10 in NOTES.md. The three `elect` steps reached no one, and were a second old. Of
  a node that "stood while it was away", NOTES.md says "If it has a later term than a healthy
  leader's, that leader is elected again, in about 15ms". Its exception for outages doesn't apply,
  as there was none, and the network had been healed for well over 35ms.
- **Seen,** with `--seed 6`: `1376ms  n4 leads term 4`. Another node takes over with 177 of the
  seeds from 1 to 1,000.
- With `wait 50ms` after `heal`, it's 343 seeds, or 340 if n2 and n3 are only slowed by 200ms. If n2
  alone crashes, which leaves n1 three good followers, it's 16 seeds, such as 188.
- I didn't see it when n4 and n5 stood equally often, when n2 and n3 stayed well, or when they
  crashed 350ms after `heal`.

The harm is slight: a needless change of leader, and a pause in changes. A `list` straight after the
crashes took up to 583ms over 500 seeds, against 20ms without the `elect` steps.

### For the owner to decide

**Names that look the same can differ, so a withdrawn home can stay on show.** NOTES.md says that
names match exactly, and a no-break space (U+00A0), as in text pasted from a web page, is taken as
part of a name. After `list b<U+00A0> 5 R; withdraw b`, the withdrawal is called done, and a search
still shows the home. `search in Old Town` misses a home in `Old<U+00A0>Town`, though the story
prints them alike. The two ways to encode `Café` differ too. Nothing warns of any of these.

### What I tried

- The explanations and totals. In 12,000 random fault scenarios, on 3 to 11 nodes and with a
  patience from 5ms to 20s, a separate checker tested each search's majority, last resort, waiting
  time and awaited changes, and added up the story to compare with every total but the reports. That
  was 133,000 explanations, and 35,000 awaited changes.
- The 6,000 of those with no batches told the same story, byte for byte, as the program before the
  ticket (ef84a20). The ticket's six scenarios kept their times for seeds 1 to 100, and its six bad
  lines were refused. `stress` gave the same totals as `invent | run` added up.
- 6,000 scenarios in which the troubled minority keeps changing. They found the bug above, but no
  doubt, and no request was given up.
- 6,000 that recover from a bad spell, half with a minority then left down, and each line came in
  time. 6,000 with 25 `elect` steps each, in which no leader made a report.
- `&` and `#` in names, tabs, lone CRs, signs and leading zeros, repeated `nodes`, roles with no
  node, the extreme seeds, `--runs 0`, and closed input and output.
- Large inputs: 20,000 narrow searches of 20,000 homes (6s), 1,000 elections over a log of 50,000
  (10s), 100 watches through a minute's outage with 2,000 pending changes (10s), and 10,000 changes
  on 99 lossy nodes (2s, 378MB).

As the issue asked, I didn't check again what README.md calls proved.

## 2027-01-09, at 8916afa

One small bug, in timing. I found no wrong answer, lost line or panic.

Steps are separated here by semicolons, and the seed is 1.

### Bug: on a healthy network, a batched watch tells a loss sooner than it promises

    list elm 5 R; watch every 60s; wait 103ms; list oak 6 R; wait 100ms; withdraw elm; wait 2s

- **Right:** `#2 loses elm` comes at least 850ms after the withdrawal's commit. NOTES.md says "On a
  healthy network, that's 850ms to 1s after the commit", and this scenario has no fault.
- **Seen:** #4 is done at 274ms, and the loss is told at 1032ms, which is 758ms later. It brings
  `#2 gains oak` with it.
- With `watch every 1s`, both lines still come at 1032ms, though their batch is due at 1039ms, only
  765ms after #4 is done.
- It's common in a busy neighborhood. With 20 to 32 listings one after another before the
  withdrawal, the loss came in under 850ms in 105 of 300 runs, and never in under 758ms.

The harm is slight: the buyer is interrupted up to about 90ms early, or just ahead of a batch.

### For the owner to decide

Each of these is as README.md or NOTES.md says, but could hurt a user.

1. **Batches don't quiet a watch whose homes are leaving.** The ticket has lines come only at
   multiples of TIME, but rule 12 was put first (the first open question in NOTES.md). I gave
   `watch every 60s ..600` a first answer of 41 homes, and raised one's price to $700 every 1.4s.
   It interrupted its buyer 41 times in that minute, just as in the ticket's complaint, though no
   home was withdrawn.
2. **A misplaced `every` or range can silently become part of the neighborhood.**
   `watch in Riverside every 5m` is accepted, and never tells of a home in Riverside. So are
   `every 1.5s` and `every 10 s` in that place, while `watch every 5m` is refused.
   `search in Riverside every 10s` and `search in Riverside ..600` show no homes, and exit with 0.
3. **A `#` cuts a neighborhood's name short.** After `list a 1 Ward #3; list b 1 Ward #4`,
   `search in Ward #3` shows both homes, in "Ward".
4. **A mistyped withdrawal is called done.** `list elm 5 R; withdraw Elm; search` says that #2 is
   done, and still shows elm. Nothing says that no such home was listed.
5. **No one is told what became of an unconfirmed change.** After
   `list elm 5 R; lose 100%; withdraw elm; heal; wait 10s; search`, elm is still on the market.
   After `crash n3; crash n4; crash n5; list oak 1 R; restart; wait 1s; search`, oak is listed. Each
   change was told only as "unconfirmed after 5000ms, and may yet happen".

### What I tried

- 10,000 random scenarios from a generator of my own, on 3 to 7 nodes, with every kind of fault and
  delays of up to 1.3s. A separate checker worked out each answer and line from the story's
  receipts, and checked batch times, rule 12, endings, and that all requests finish after healing.
  Each was run again with plain watches, for the same lines, doubts and totals. That was 90,000
  answers and 155,000 lines, and it found only the bug above.
- 3,000 scenarios with a troubled minority of followers, in which n1 always stayed leader, and 2,000
  that lose the leader, down to a bare majority of 99 nodes. The slowest change then took 2.4s.
- `stress` with 3,000 runs of 300 steps, on 3, 5 and 8 nodes.
- The largest prices, times and intervals, a patience under 1ms, `unwatch` before a first answer,
  CR LF, a byte order mark (refused), non-ASCII names, bad UTF-8, an empty script, a folder, a full
  disk, and a story piped back in.
- Large inputs: a simulated day of watching (17s), 1,000 batched watches of 1,000 changes (2s), and
  a search of 100,000 homes that waits 4s (4s). The heaviest was 100 searches of 10,000 homes that
  each wait 2s, at 16s and 1.2GB.

### What's called proved

In scratch copies, `stet prove` still passed with each of these slips in src/client.stet. The
committed code has none of them, and README.md now calls these jobs only tested.

- Every plain watch saves up its lines for 10s.
- When any watch falls into doubt or ends, every plain watch is dropped without a last line.
- A batch that's due isn't told while its watch is in doubt.
