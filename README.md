# Fresh listings without the leader

A simulator of a real estate agency's replicated listings, in which searches are answered by
followers and still never show a withdrawn home. It delays commits, replaces leaders, and explains
each search's wait and result. A buyer can also watch a search, and be told as its results change.

    stet build -o tmp/listings
    tmp/listings run scenarios/withdrawn.txt         # play a scenario; scenarios/ has three more
    tmp/listings invent --seed 7 | tmp/listings run  # make up a hard one, and play it
    tmp/listings stress --runs 1000                  # play many, and print the totals

In the first, a withdrawal is complete, but no follower has heard so. Only one search has to wait:

       100ms  #6 is answered after 7ms
                 A majority had replied after 7ms:
                   n2 had applied position 4; pending changes: 0 relevant, 1 unrelated
                   n3 had applied position 4; pending changes: 0 relevant, 1 unrelated
                 It didn't wait, as no pending change could affect it.
                 At position 4, n2 shows 1 home:
                   3-pine: $900,000 in Hilltop
       399ms  #5 is answered after 306ms
                 A majority had replied after 9ms:
                   n2 had applied position 4; pending changes: 1 relevant, 0 unrelated
                   n3 had applied position 4; pending changes: 1 relevant, 0 unrelated
                 It waited 297ms for 1 change:
                   12-elm: $450,000 in Riverside -> off the market (position 5, term 1): committed
                 At position 5, n3 shows 1 home:
                   7-oak: $380,000 in Riverside

Time is simulated, and the same scenario and `--seed` always give the same run. The exit code is 1
if the audit finds a broken rule, 2 for bad input, and 3 if output was lost. A closed pipe, as with
`| head`, ends it quietly with 141.

## How a search works

Changes go through a leader, by Raft's rules (src/node.stet). A search doesn't:

1. The client asks enough followers to make a majority of the cluster (src/client.stet).
2. Each reports its applied position, the matching homes there, and each pending change whose old or
   new listing matches (src/report.stet).
3. The client asks again until one report settles all of those changes: its position has reached
   theirs, or it has applied an entry from a later term. It answers with the furthest report's homes
   (src/search.stet).

A completed change is on a majority, so someone that the client asked has either applied it or holds
it as pending. If it wasn't reported, it can't alter the results.

## How a watch works

A watch begins as a search. Then it tells each committed change to its results, once and in order
(scenarios/watch.txt):

       156ms  #2 gains 7-oak at position 3: off the market -> $380,000 in Riverside
       276ms  unwatch 2
      1149ms  #2 is in doubt
      2281ms  #2 loses 12-elm at position 5: $450,000 in Riverside -> off the market
      2281ms  #2 is sure again
      2281ms  #2 ends with 1 home

1. Every 120ms, it asks the followers what has changed since its position (src/watch.stet). It asks
   the leader only if they've made no majority for 200ms.
2. Each replies with the applied changes that alter the results, and names the last pending change
   that could (src/news.stet). Any one reply can move the watch forward.
3. A reply confirms the time of its question once that pending change is settled. The watch is sure
   while a majority has confirmed a time in the last second, and otherwise it's in doubt.

It ends once a majority has confirmed a time after its `unwatch`, or in doubt if the patience runs
out first.

`watch every 10s` asks and doubts in just the same way, but saves up its lines about changes
(src/batch.stet). It tells them together at each multiple of 10s after its first answer, and at its
`unwatch`. This one was answered at 39ms:

     10039ms  #2 gains 7-oak at position 3: off the market -> $380,000 in Riverside
     10039ms  #2 updates 7-oak at position 4: $380,000 in Riverside -> $350,000 in Riverside
     12067ms  #5 withdraw 12-elm
     12082ms  #5 is done after 15ms, at position 5
     13032ms  #2 loses 12-elm at position 5: $450,000 in Riverside -> off the market

That last line came early, since no watch may show a withdrawn home for more than a second unless
it's in doubt. So the loss of a home that the buyer has been shown waits no longer than that, and
brings the lines before it along.

## How changes and leaders work

Changes to one home keep the order of their request numbers. A leader leaves out a change if its log
has a higher-numbered one to that home, and says so once that one is committed:

        54ms  #1 is superseded after 38ms, by #2

A withdrawal whose home wasn't on the market just before its position is done too, and says so:

        49ms  #2 is done after 17ms, at position 3, but Elm wasn't on the market

A follower that stops hearing its leader polls the others first, and stands only if a majority has
lost that leader too (src/server.stet). So a slow or returning follower doesn't unseat a healthy
one. If one returns in a later term, the leader has to be elected again. Meanwhile it's the
incumbent: it helps no rival, and polls every 30ms in place of its heartbeats, until it has passed
every term that it needs to.

## Scenarios

A scenario has one step on each line. NODE is `n1`, `n2` and so on, `leader`, or `follower` for the
first one that's running. TIME is like `200ms` or `2s`.

A line whose first word begins with `#` is a comment. After a step, a comment begins with a `#`
that's a word by itself, and any other word that begins with `#` is refused. So write `apt#4`, and
not `apt #4`.

A NEIGHBORHOOD may have several words, but not the word `every` in lower case, or a word with `..`
in it. Those are refused, as they'd be a misplaced interval or range.

Any Unicode space parts words, such as a no-break space, and a byte-order mark at the very start is
ignored. A step is refused if it has the invisible U+00AD, U+200B, U+2060 or U+FEFF, though a
comment may have them. Otherwise names match exactly: `Elm` isn't `elm`, and the two ways to encode
`é` make different names, though they print alike.

| Step | What it does |
|-|-|
| `nodes 3` | Sets the cluster's size, from 3 to 99, before any other step. It's 5 by default, and n1 leads first. |
| `list HOME PRICE NEIGHBORHOOD` | Puts a home on the market, or changes its listing. |
| `withdraw HOME` | Takes it off. |
| `search [LOW..HIGH] [in NEIGHBORHOOD]` | Searches. The range includes its ends, and either may be left out. |
| `watch [LOW..HIGH] [in NEIGHBORHOOD]` | Searches, and then tells each change to the results. |
| `watch every TIME [LOW..HIGH] [in NEIGHBORHOOD]` | Does the same, but tells the changes in batches. TIME has to be more than 0. |
| `unwatch 2` | Ends the watch with this request number, once it has told all that was committed before this step. |
| `wait TIME`, `wait` | Lets time pass, or waits for every open request. Of a watch, that's only its first answer or its ending. |
| `delay commits TIME` | Delays followers' acknowledgments, so changes stay uncommitted for longer. |
| `delay notices TIME` | Delays the news of commits, so completed changes stay pending on followers. |
| `slow NODE TIME` | Delays every packet to or from a node. |
| `jitter TIME`, `lose 20%`, `duplicate 20%` | Reorders, loses or repeats packets. |
| `isolate NODE...` | Cuts these nodes off from the others. Clients still reach them. |
| `heal` | Ends all of the network's faults. |
| `crash NODE`, `restart` | Stops a node, or restarts all that are stopped. |
| `elect NODE` | Has a node stand for election now, even against a healthy leader. It may lose, if its log is behind or too few nodes hear it at once. |

`list`, `withdraw`, `search` and `unwatch` run to their end before the next step, and `watch` to its
first answer, unless the line ends in `&`. The client gives up on each after `--patience`, which is
5s by default. Once it's answered, a watch stays open until it's unwatched or the scenario ends.

## What's proved, and what's tested

**Proved of the real client and servers together** (src/proofs/), for any cluster of three or more,
however packets are lost, delayed, reordered or repeated, whatever the clocks say, and whenever
nodes restart or stand for election:

- An answer is exactly the homes that match that search at one committed position, and it reflects
  every change that was committed before the search started. So does a watch's first answer
  (end_to_end.stet).
- After that, a watch tells just the committed changes that alter its results, once each and in the
  log's order, up to a position that never goes back. Its first answer with those lines is exactly
  the matching homes there (end_to_end.stet).
- Batching drops, repeats and reorders none of those lines: each change that a watch has heard of
  is either told or still saved. A watch that's ending or over has nothing saved, even in doubt
  (end_to_end.stet).
- Whenever the client checks its watches, one that isn't in doubt has told or saved every change
  to its results that was committed 1s or more ago. However it's batched, it shows no home that such
  a change took out of them (end_to_end.stet).
- A watch that ends with a count has told every change to its results that was committed by the
  time noted for its `unwatch`. The count is of the homes that it shows (end_to_end.stet).
- When the client says that a change is done, that very change is committed at the position that it
  names, and stays there (agency.stet). From there on, its home is as it left it, until a
  higher-numbered change to that home is committed (end_to_end.stet).
- A withdrawal's receipt names its home as missing exactly when that home wasn't on the market just
  before the withdrawal's position. No other receipt names one (end_to_end.stet).
- When the client says that a change is superseded, that change is never committed. The one that it
  names is committed, has a higher number, and is to the same home (end_to_end.stet).
- A term has at most one leader. All nodes apply one history, which never loses an entry, has no
  change twice, and has each home's changes in the order of their numbers (world.stet).

**Proved of each part by itself:**

- A replica reports just those pending changes whose old or new listing matches. Each is there once,
  with the right home and listings, and the rest are counted as unrelated (src/report.stet).
- The client ignores no report for an open search, and the search ends as soon as a majority has
  reported and a report shows their changes as settled. Until then it's due to ask each follower
  again every 20ms, however old it is (src/search.stet and src/client.stet).
- A search asks the node that the client takes for the leader only when it has had no majority for
  200ms, and only then is it marked as a last resort. That node is whichever last called a change
  done or superseded, or declined a search or a watch. A leader declines any search without the mark
  (src/client.stet and src/server.stet).
- The same goes for a watch, whose 200ms run from when it asked every follower. Each reply that it
  hears to that question or a later one counts toward the majority (src/watch.stet and
  src/server.stet).
- A reply makes a watch wait only for a pending change whose old or new listing matches. If there's
  none, it confirms its question's time at once (src/news.stet and src/watch.stet).
- When the client's check finds that an open watch has fallen into doubt, or is sure again, the
  watch says so (src/client.stet).
- When the client asks for a batch that's due, it gets every saved line, and the next is due one
  interval later. If it asks sooner, it gets lines only when one of those saved is the loss of a
  home that the buyer has been shown, and that loss may be a second old (src/batch.stet).
- A node stands by itself only if it has counted a majority for a poll in its present term. A
  heartbeat starts 120ms of loyalty to its sender, unless its term is past. A leader, an incumbent
  or a loyal node answers no rival's poll, and gives it no vote unless the vote is forced, which no
  timeout does. A reminder from a node that was told to stand wins it no new vote (src/server.stet).
- No timeout makes a leader or an incumbent give up, and nor does another node's poll, unforced
  request for a vote or news of a later term, unless that node has a later log (src/server.stet).
- If the audit objects to anything, the command prints no totals and exits with 1, or with 3 if
  output was lost too (src/simulation.stet and src/main.stet).

**Where the proofs stop:**

- They take it that a node's disk survives a crash, that no packet is forged or damaged, and that
  there's one client. They also rely on the claims of Stet's own libraries.
- They're about calls that return, and don't say that a request ever succeeds.
- They cover a watch only for as long as the client keeps it open.
- They join the client and the servers by a network of their own. The simulator's is only tested.

**Only tested:**

- That leaders get elected, and that requests finish once a majority is running and the network
  heals.
- That those rules for polls add up to keeping a healthy leader, whichever followers return, that an
  incumbent keeps polling, that a poll's support is counted rightly, and that a lost leader is soon
  replaced.
- That a change that has lost is told so, and isn't left unconfirmed.
- That on a healthy network, an answer comes within 30ms of a follower's settling its changes,
  unless the client takes that follower for the leader.
- That a watch stays open until its last line, and that the client checks it every millisecond.
- That a watch keeps asking and hears each reply, so that on a healthy network it hears of a change
  within 150ms, for at most 40 reports a second, and stays sure while a majority is healthy.
- That a watch says only once that it's in doubt, that `unwatch` notes the right time and ends it
  within the patience, and that nothing of it follows.
- That a plain watch saves nothing, and that `watch every TIME` tells its batch at each multiple of
  TIME after its first answer, even in doubt.
- That a batched watch hears, doubts and costs just what a plain one does.
- That on a healthy network, a loss that's told early comes 750ms to 1s after its commit, with or
  without other changes just before it.
- That a leader doesn't flood a slow follower with copies of its log.
- That a search first asks enough different followers for a majority, and that a change is sent
  again.
- The simulated network, the scenario language, and how the explanations and totals are put
  together from the reports.
- That the audit can tell right from wrong. Tests give it forged packets and logs.

**Checked on every run:** an audit (src/audit.stet) compares the nodes' logs each millisecond,
checks the order of each home's changes and each change that's called done or superseded, and works
out again from the committed log each answer, each watch's lines, and whether each withdrawal found
its home. It also objects to a watch that's a second behind and isn't in doubt. A batched watch may
not hold a line past its batch, tell one early unless a home on show is lost, or show such a home
for over a second while it's sure. The client checks that each request's id is new, and that each
reply to a watch begins no later than the watch's position, so that it leaves no gap.
