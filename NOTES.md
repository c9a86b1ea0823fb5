# Notes

## Open questions
- **Should one client's changes to a home take effect in the order that it made them?** Here they
  needn't, unless each was confirmed before the next began. So `list elm 5 Riverside &` and then
  `withdraw elm` can end with the home on the market, even on a healthy network. So can a listing
  that the client gave up on, if it arrives after the withdrawal is done. Each answer still matches
  the log. The alternative is to refuse a change that's older than its home's latest one.
- **Is one client enough?** The spec says "clients". Here one client has many requests open at once.
  With several, ids would have to name their client, or a leader would take one's change for a
  repeat of another's.
- **May a search ever ask the leader?** The spec says "a majority of followers" once and "a majority
  of replicas" once. Only a majority of the whole cluster is safe, so that's what a search needs. It
  asks followers, and turns to the leader only when too few of them answer. Otherwise one lost
  follower would stop every search in a cluster of three.
- **May an answer name a position that's older than the newest commit?** Here it may, when the
  changes since then can't affect that search. Its homes are the same at both positions, and reaching
  the newer one would mean waiting for unrelated changes.

## Rules that must always hold
1. **I never see a home that was withdrawn before I searched.** A search reflects every change that
   was completed before it started.
2. **I never see a change that might be undone.** An answer is exactly the matching homes at one
   committed position in the log.
3. **I only wait for changes that could affect my search,** which are those whose old or new listing
   matches it, and only until they're settled.
4. **A change that I was told is done stays done,** whoever leads next. All replicas apply the same
   changes in the same order.
5. **My change happens at most once,** however often it's sent, so once it's done, a late copy can't
   put a withdrawn home back on the market.
6. **My search doesn't load the leader,** unless the followers that I asked haven't made a majority
   within 200ms.
7. **I get an answer** once a majority of the cluster is running and the network is healthy.

## Other rules
- A search that can't be sure gives no answer. A change that the client gave up on may still happen.
- A change that a new leader discards is sent again by the client, and lands at a new position.
- Changes that are open at the same time may be committed in either order.
- Withdrawing a home that isn't listed succeeds, and affects no search.
- A home's name is one word, and a price is in whole dollars. Names and neighborhoods match exactly,
  including their case.
- Results are shown by price, and then by name.
- A packet takes 2ms to 5ms. A search asks again every 20ms and a change every 50ms. A leader sends a
  heartbeat every 30ms, and a follower stands for election after 150ms to 300ms without one.
- So on a healthy network, a search is answered within 30ms once it has a majority and a follower has
  settled its changes, however long it has waited. A follower that the client still takes for the
  leader doesn't count, as it isn't asked.
- A node that's slower than an election timeout can keep standing, and deposes the leader each time.
- The client takes the leader to be whichever node last confirmed a change or declined a search. If
  that's out of date, a search may reach the real leader, which declines it and does no work.
- A delayed packet keeps its arrival time when the network heals.
- A crashed node keeps its log, its applied position, its term and its vote.
- The story and the totals have every leader, even one that wins after a later term has begun.
- `leader` in a scenario is the running leader with the latest term. A step whose node isn't there is
  skipped, and the story says so.
- A scenario with a mistake on any line is refused before it runs.
