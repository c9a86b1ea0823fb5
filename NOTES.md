# Notes

## Rules that must always hold
1. **I never see a home that was withdrawn before I searched.** A search reflects every change that
   was completed before it started.
2. **I never see a change that might be undone.** An answer is exactly the matching homes at one
   committed position in the log. So is a watch's first answer with the changes that it has told
   me, and that position never goes back.
3. **I only wait for changes that could affect my search or my watch,** which are those whose old or
   new listing matches it, and only until they're settled.
4. **My change happens at most once, and once I'm told that it's done, it stays done.** All replicas
   apply the same changes in the same order. Whoever leads and whatever restarts, no late copy and
   nothing that I asked for earlier can undo it, not even a change that the client gave up on.
5. **If I'm told that my change was superseded, it never took effect and never will,** and the one
   named did. That one is a higher-numbered change to the same home.
6. **When my withdrawal is done, I'm told that the home wasn't on the market exactly when it
   wasn't,** just before the withdrawal's position, however often that was sent.
7. **My search or my watch doesn't load the leader,** unless the followers that it asked have given
   it no majority for 200ms.
8. **I get an answer** once a majority of the cluster is running and the network is healthy.
9. **Slow or returning followers don't cost me a healthy leader,** which is one that reaches enough
   followers for a majority with no faults. That goes for any minority, however often each stood
   while it was away. Only an `elect` that reaches the leader or a majority can unseat it. A leader
   that's elected again has stayed.
10. **My watch never shows a withdrawn home for more than a second,** unless it has told me that
    it's in doubt.
11. **However I batch my watch, I get the same lines about changes as a plain watch,** once each and
    in the same order. It has nothing left saved up when it ends, even in doubt.
12. **A comment, a range or an `every` never silently changes the name that I typed.**

## Searches and changes
- An answer may name an older position than the newest commit, when the changes since can't affect
  it. Its homes are shown by price, and then by name.
- A search that can't be sure gives no answer. A change that the client gave up on is told as
  unconfirmed, and may still happen, unless a higher-numbered change to its home has.
- A change that a new leader discards is sent again by the client. It lands at a new position, or is
  superseded. The client learns that when it next sends it, after the winner is committed.
- No change is held back for an earlier one. Changes to different homes may commit in either order.
- Withdrawing a home that isn't listed affects no search, but still supersedes the earlier changes
  to that home that haven't happened.
- A search asks again every 20ms, and a change every 50ms. So on a healthy network, a search is
  answered within 30ms once it has a majority and a follower has settled its changes, however long
  it has waited. A follower that the client takes for the leader doesn't count, as it isn't asked.
- The client takes the leader to be whichever node last called a change done or superseded, or
  declined a search or a watch. If that's out of date, either may reach the real leader, which
  declines it and does no work.

## Leaders
- A leader sends a heartbeat every 30ms, and a follower polls the others after 150ms to 300ms
  without one. It stands only if a majority supports that poll before its next timeout, and then
  asks every 30ms for the votes that it lacks.
- A node that's told to stand by `elect` can win only with the nodes that its first request reaches,
  so it may lose if those requests are lost. Keeping a healthy leader, rule 9, comes first. It asks
  again every 30ms, but that only recovers votes that were lost on the way.
- A leader helps no rival, and nor does a node for 120ms after it hears its leader, votes or
  restarts.
- After an outage that cost a leader its majority, it's healthy again only once a heartbeat has
  reached enough followers, which takes up to 35ms. An election that begins before that may replace
  it.
- A node that comes back catches up and counts toward a majority, even if it stood while it was
  away. If it has a later term than a healthy leader's, it says so at the next heartbeat. That
  leader is then elected again in about 15ms, or up to about 170ms if it needs a node that has only
  just stood, voted or restarted.
- Until then that leader is the incumbent. It takes no changes and doesn't count as `leader`, but it
  helps no rival, and polls every 30ms, which keeps nodes loyal as its heartbeats did. It gives up
  only if it restarts, hears of a later leader or log, or gives its vote to an `elect`.
- The story and the totals have every election that's won, even by a leader that's elected again, or
  one that wins after a later term has begun.

## Watches
- A watch's first answer counts as a search's in the totals. After that, the patience applies only
  to its ending.
- A watch counts as opened even if its first answer never came. Its last line is then `has no
  answer`, with no `ends` line, even if an `unwatch` was waiting for it.
- It tells of a home however briefly that was in its results. A change that leaves the listing the
  same isn't told, though the watch waits for it while it's pending.
- It asks every follower every 120ms, or every 20ms while it's ending. Until a majority has replied,
  it asks the silent ones again every 20ms. So on a healthy network, a plain watch's line comes
  within 150ms of the commit.
- Each reply counts as a report, so on five healthy nodes a quiet watch costs at most 40 a second.
  Homes that haven't changed aren't sent again.
- It says once that it's in doubt. It still tells changes, and says that it's sure again as soon as
  it is. While a majority is healthy and no relevant change is pending, a sure watch stays sure.
- A first answer is only known to be as fresh as the moment when the watch started. So one that took
  over 990ms may be followed by doubt, until a majority has replied again. That's 790ms if the
  majority needs the leader, since rule 7 outranks staying sure.
- After an `unwatch`, it may also tell changes that were committed later than that step. It ends in
  doubt if it can't be sure of the earlier ones within the patience, counted from the step.
- A watch that's ending may still say that it's in doubt, which the totals count. They don't count
  `ends in doubt`.
- An `unwatch` of a watch that's over or ending is skipped, and waits for nothing.
- The watches that remain after the last step end together, once the open requests have, and the
  story shows no step for that.

## Batches
- A batch has the lines about changes that a plain watch would have told by then, even in that very
  millisecond, and comes on time even while the watch is in doubt.
- A watch tells what it has saved straight after its `unwatch`, or when the remaining watches begin
  to end, and is a plain watch from then on. If that's before its first answer, it never saves a
  line.
- By rule 10, a saved line that loses a home that the buyer has been shown waits only until the loss
  may be 1s old. On a healthy network, that's 750ms to 1s after the commit. While the watch is in
  doubt it waits on, and comes just before `is sure again`.
- That goes for a home that only left the range or the neighborhood too, since the watch would never
  hear of its withdrawal after that.
- The watch then tells its saved lines up to the last loss that may be that old. Later lines wait,
  and the batches keep their times. A home that's gained and lost between batches hurries nothing.

## The simulator
- One client, with many requests open, stands for all of the agency's users.
- A home's name is one word, and a price is in whole dollars.
- A packet takes 2ms to 5ms. A delayed one keeps its arrival time when the network heals.
- A crashed node keeps its log, its applied position, its term and its vote.
- `leader` in a scenario is the running leader with the latest term. A step whose node isn't there
  is skipped, and the story says so.
- A scenario with a mistake on any line is refused before it runs.
