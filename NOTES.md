# Notes

## Open questions
- **May a search ever ask the leader?** The spec says "a majority of followers" once and "a majority
  of replicas" once. Only a majority of the whole cluster is safe, so that's what a search needs. It
  asks followers, and turns to the leader only when too few of them answer. Otherwise one lost
  follower would stop every search in a cluster of three.

## Rules that must always hold
1. **I never see a home that was withdrawn before I searched.** A search reflects every change that
   was completed before it started.
2. **I never see a change that might be undone.** An answer is exactly the matching homes at one
   committed position in the log.
3. **I only wait for changes that could affect my search,** which are those whose old or new listing
   matches it, and only until they're settled.
4. **A change that I was told is done stays done,** whoever leads next. All replicas apply the same
   changes in the same order.
5. **My change happens at most once,** however often it's sent, so a late copy can't put a withdrawn
   home back on the market.
6. **My search doesn't load the leader** while a majority of the cluster answers promptly without it.
7. **I get an answer** once a majority of the cluster is running and the network is healthy.
