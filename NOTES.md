# Notes

## Open questions
- **Does a leader "stay" if it's elected again?** A node may return with a later term than a healthy
  leader's, if it stood or voted during a real outage, or by `elect`. It can't safely follow an
  earlier term, yet it has to count toward a majority. So the same leader is elected again, in about
  15ms, and the story and "Leaders elected" show that. The alternative is to leave that node out
  until the next election.

## Rules that must always hold
1. **I never see a home that was withdrawn before I searched.** A search reflects every change that
   was completed before it started.
2. **I never see a change that might be undone.** An answer is exactly the matching homes at one
   committed position in the log.
3. **I only wait for changes that could affect my search,** which are those whose old or new listing
   matches it, and only until they're settled.
4. **A change that I was told is done stays done,** whoever leads next. All replicas apply the same
   changes in the same order.
5. **My change happens at most once,** however often it's sent, so once it's done, a late copy can't
   put a withdrawn home back on the market.
6. **My search doesn't load the leader,** unless the followers that I asked haven't made a majority
   within 200ms.
7. **I get an answer** once a majority of the cluster is running and the network is healthy.
8. **Once my change to a home is done, nothing that I asked for before it can undo it,** whoever
   leads and whatever restarts. That includes a change that the client gave up on.
9. **If I'm told that my change was superseded, it never took effect and never will,** and the one
   named did. That one is a higher-numbered change to the same home.
10. **A slow or returning follower doesn't cost me a healthy leader,** which is one that reaches
    enough followers for a majority with no faults. Only `elect` can unseat it.

## Other rules
- One client, with many requests open, stands for all of the agency's users.
- A majority is of the whole cluster. A search asks followers, and the leader reports only as a last
  resort.
- An answer may name an older position than the newest commit, when the changes since can't affect
  it.
- A search that can't be sure gives no answer. A change that the client gave up on is told as
  unconfirmed, and may still happen, unless a higher-numbered change to its home has.
- A change that a new leader discards is sent again by the client. It lands at a new position, or is
  superseded.
- No change is held back for an earlier one. Changes to different homes may commit in either order.
- A change that took effect is never called superseded, however late its receipt is.
- The client learns that a change is superseded when it next sends it, after the winner is
  committed.
- Withdrawing a home that isn't listed succeeds, and affects no search. It still supersedes the
  earlier changes to that home that haven't happened.
- A home's name is one word, and a price is in whole dollars. Names and neighborhoods match exactly,
  including their case.
- Results are shown by price, and then by name.
- A packet takes 2ms to 5ms. A search asks again every 20ms and a change every 50ms. A leader sends
  a heartbeat every 30ms, and a follower polls the others after 150ms to 300ms without one.
- So on a healthy network, a search is answered within 30ms once it has a majority and a follower
  has settled its changes, however long it has waited. A follower that the client still takes for
  the leader doesn't count, as it isn't asked.
- A node stands only if a majority supports its poll before its next timeout, which adds a round
  trip to replacing a leader. It then asks every 30ms for the votes that it lacks.
- A leader helps no rival, and nor does a node for 120ms after it hears its leader, votes or
  restarts.
- After an outage that cost a leader its majority, it's healthy again only once a heartbeat has
  reached enough followers, which takes up to 35ms. An election that begins before that may replace
  it.
- A node that comes back catches up and counts toward a majority, even if it stood while it was
  away.
- The client takes the leader to be whichever node last called a change done or superseded, or
  declined a search. If that's out of date, a search may reach the real leader, which declines it
  and does no work.
- A delayed packet keeps its arrival time when the network heals.
- A crashed node keeps its log, its applied position, its term and its vote.
- The story and the totals have every leader, even one that wins after a later term has begun.
- `leader` in a scenario is the running leader with the latest term. A step whose node isn't there
  is skipped, and the story says so.
- A scenario with a mistake on any line is refused before it runs.
