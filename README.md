# Fresh listings without the leader

This program simulates a real estate agency that keeps its listings on several servers, called
nodes. One node is the leader, and takes every change. To spare it, searches are answered by the
others, its followers, and yet they never show a home that has been withdrawn. You write a scenario
of requests and faults, and the program plays it and explains each search's wait and result.

A few words come up in its explanations:

- Each leader is elected for a numbered **term**.
- The leader puts each change in a log, which it copies to the followers. A **position** is a place
  in that log.
- A change is **committed** once the leader knows that a majority of the nodes have it. Then it
  can't be undone, and each node that hears so applies it to its listings.
- A change is **pending** on a node that has it, but hasn't applied it.
- A pending change is **settled** once it's known to be committed, or discarded by a later leader.

## Running it

In this scenario, a home is withdrawn, but the followers are slow to hear that this is committed.
Two searches then run at once, which is what `&` asks for.

```sh
stet build -o tmp/listings
tmp/listings run <<END
nodes 3
list 12-elm 450000 Riverside
list 3-pine 900000 Hilltop
wait 20ms
delay notices 300ms
withdraw 12-elm
search in Riverside &
search in Hilltop &
END
```

The program numbers the requests, and prints their story, while an audit checks that no rule is
broken. Only the search in Riverside has to wait.

```text
     7ms  n1 leads term 1
    16ms  #1 list 12-elm 450000 Riverside
    29ms  #1 is done after 13ms, at position 2
    29ms  #2 list 3-pine 900000 Hilltop
    44ms  #2 is done after 15ms, at position 3
    64ms  delay notices 300ms
    64ms  #3 withdraw 12-elm
    78ms  #3 is done after 14ms, at position 4
    78ms  #4 search in Riverside
    78ms  #5 search in Hilltop
    88ms  #5 is answered after 10ms
             A majority had replied after 10ms:
               n2 had applied position 3; pending changes: 0 relevant, 1 unrelated
               n3 had applied position 3; pending changes: 0 relevant, 1 unrelated
             It didn't wait, as no pending change could affect it.
             At position 3, n2 shows 1 home:
               3-pine: $900,000 in Hilltop
   384ms  #4 is answered after 306ms
             A majority had replied after 10ms:
               n2 had applied position 3; pending changes: 1 relevant, 0 unrelated
               n3 had applied position 3; pending changes: 1 relevant, 0 unrelated
             It waited 296ms for 1 change:
               12-elm: $450,000 in Riverside -> off the market (position 4, term 1): committed
             At position 4, n3 shows no homes.

Searches: 1 didn't wait (1 despite unrelated changes), 1 waited, 0 had no answer
Waited for: 1 committed, 0 discarded
Reports: 34 from followers, 0 from leaders
Changes: 3 done, 0 superseded, 0 unconfirmed
Watches: 0 opened, 0 changes told, 0 times in doubt
Leaders elected: 1
The audit found no broken rule.
```

Time is simulated, so the same scenario and `--seed` always give the same story. You can also play a
file, such as the four in scenarios/, or have the program make up hard scenarios of its own.

```sh
tmp/listings run scenarios/watch.txt
tmp/listings invent --seed 7 | tmp/listings run
tmp/listings stress --runs 1000  # plays many, and prints only the totals
```

The exit code is 1 if the audit finds a broken rule, 2 for bad input, and 3 if output was lost. A
closed pipe, as with `| head`, ends it quietly with 141.

## How it works

**A search** asks enough followers to make a majority of the whole cluster. Each reports the
matching homes at its position, and every pending change whose old or new listing matches. The
client asks again until one report shows all of those as settled, and answers with the furthest
report's homes. A committed change is on a majority, so some node that was asked has it.

**A change** goes through the leader, by the rules of the Raft algorithm. Changes to one home keep
the order of their request numbers, so one that's overtaken is left out, and the story says that
it's superseded. Withdrawing a home that wasn't on the market counts as done, and the story says
that it wasn't there.

**A watch** begins as a search, and then tells each committed change that alters its results, once
and in the log's order. It says that it's in doubt when it can't be sure that it has heard of every
change that was committed a second or more ago.

**A batched watch,** `watch every TIME`, asks, doubts, ends and counts in the totals just as a plain
one does. But it saves up its lines about changes, and tells them at each multiple of TIME after its
first answer. It tells them sooner only as it ends, or so as not to show a home for more than a
second after that has left its results.

NOTES.md has the rules that must always hold, and the finer points and timings.

## Scenarios

A scenario has one step on each line. NODE is `n1`, `n2` and so on, `leader`, or `follower` for the
first one that's running. TIME is like `200ms` or `2s`.

A line whose first word begins with `#` is a comment. After a step, a comment begins with a `#`
that's a word by itself, and any other word that begins with `#` is refused. So write `apt#4`, and
not `apt #4`.

A NEIGHBORHOOD may have several words, but not the word `every` in lower case, or a word with `..`
in it. Those are refused, as they'd be a misplaced interval or range.

Any Unicode space parts words, such as a no-break space, and a byte-order mark at the very start is
ignored. A step is refused if it has the invisible U+00AD, U+200B, U+2060 or U+FEFF, though a
comment may have them. Otherwise names match exactly: `Elm` isn't `elm`, and the two ways to encode
`é` make different names, though they print alike.

| Step | What it does |
|-|-|
| `nodes 3` | Sets the cluster's size, from 3 to 99, before any other step. It's 5 by default, and n1 leads first. |
| `list HOME PRICE NEIGHBORHOOD` | Puts a home on the market, or changes its listing. |
| `withdraw HOME` | Takes it off. |
| `search [LOW..HIGH] [in NEIGHBORHOOD]` | Searches. The range includes its ends, and either may be left out. |
| `watch [LOW..HIGH] [in NEIGHBORHOOD]` | Searches, and then tells each change to the results. |
| `watch every TIME [LOW..HIGH] [in NEIGHBORHOOD]` | Does the same, but tells the changes in batches. TIME has to be more than 0. |
| `unwatch 2` | Ends the watch with this request number, once it has told all that was committed before this step. |
| `wait TIME`, `wait` | Lets time pass, or waits for every open request. Of a watch, that's only its first answer or its ending. |
| `delay commits TIME` | Delays followers' acknowledgments, so changes stay uncommitted for longer. |
| `delay notices TIME` | Delays the news of commits, so completed changes stay pending on followers. |
| `slow NODE TIME` | Delays every packet to or from a node. |
| `jitter TIME`, `lose 20%`, `duplicate 20%` | Reorders, loses or repeats packets. |
| `isolate NODE...` | Cuts these nodes off from the others. Clients still reach them. |
| `heal` | Ends all of the network's faults. |
| `crash NODE`, `restart` | Stops a node, or restarts all that are stopped. |
| `elect NODE` | Has a node stand for election now, even against a healthy leader. It may lose, if its log is behind or too few nodes hear it at once. |

`list`, `withdraw`, `search` and `unwatch` run to their end before the next step, and `watch` to its
first answer, unless the line ends in `&`. The client gives up on each after `--patience`, which is
5s by default. Once it's answered, a watch stays open until it's unwatched or the scenario ends.

## What's proved, and what's only tested

`stet prove` checks the proofs, and `stet test --scripts` runs the tests.

**These rules are proved of the real client and nodes together,** in src/proofs/. They hold for any
cluster of three or more, however packets are lost, delayed, reordered or repeated, and whenever
nodes restart or stand for election.

- A term has at most one leader. All nodes apply one log, which loses nothing that's committed, has
  no change twice, and has each home's changes in the order of their numbers.
- An answer is exactly the matching homes at one committed position, and reflects every change that
  was committed before its search started.
- A change that's called done is committed, and stays so. One that's called superseded never is. A
  withdrawal's receipt names its home as missing exactly when that wasn't on the market.
- A watch tells just the committed changes that alter its results, once each and in order, however
  it's batched. If it ends with a count, it has told all that were committed by the time that the
  client noted for its `unwatch`.
- Whenever the client checks a watch and doesn't find it in doubt, it shows no home that left its
  results a second or more ago.

**More rules are proved of one part at a time,** and these are the main ones. A search waits only
for a majority, and for the pending changes that could affect it. A search or a watch asks the node
that it takes for the leader only after 200ms with no majority. A leader, or a node that has just
had its leader's heartbeat, helps no rival unless the vote is forced, as by `elect`. If the audit
objects, the command fails and prints no totals.

The proofs assume that a node's disk survives a crash, that no packet is forged or damaged, that
there's one client, and that Stet's own libraries keep their claims. They're about calls that
return, and cover a watch only for as long as the client keeps it open.

**These things are only tested:**

- that requests finish, and that leaders are elected, kept while healthy, and replaced when lost;
- how soon an answer, a watch's line or a batch comes, and what a watch costs;
- that a watch stays open until its last line, is checked every millisecond, stays sure while a
  majority is healthy, and notes the right time for its `unwatch`;
- the scenario language, the simulated network, the wording of the story, and the totals.

**Every run is also checked by an audit,** in src/audit.stet, which is itself only tested. It
compares the nodes' logs each millisecond. From the committed log, it works out every answer,
receipt and watch's line again, and it objects to a line that's early or late.

A module's own tests are beside it in src/, those of the whole system are in src/system/, and the
scripts in test/ run the built program on large inputs.
