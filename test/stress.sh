#!/bin/sh
# Runs many random scenarios, and some large ones, through the built program.
set -eu

for nodes in 3 4 5 7; do
  "$PROGRAM" stress --runs 2000 --nodes "$nodes" > totals
  grep -q 'no broken rule in 2,000 runs' totals

  # The runs have to reach both kinds of wait, both ends of a change and doubt, or they show little.
  grep -Eq '^Waited for: [1-9][0-9]* committed, [1-9][0-9]* discarded' totals
  grep -Eq '^Changes: [1-9][0-9]* done, [1-9][0-9]* superseded' totals
  grep -Eq '^Watches: [1-9][0-9]* opened, [1-9][0-9]* changes told, [1-9][0-9]* times' totals
done

"$PROGRAM" stress --runs 10 --nodes 99 > totals
"$PROGRAM" stress --runs 1 --steps 100000 > totals

# 100,000 homes are listed at once, and then half are withdrawn while the leader is replaced.
awk 'BEGIN {
  for (i = 0; i < 100000; i++) print "list home-" i, 100000 + i, "Area", i % 100, "&"
  print "wait"
  for (i = 0; i < 100000; i += 2) print "withdraw home-" i, "&"
  print "wait 6ms\ncrash leader\nwait"
  for (i = 0; i < 100; i++) print "search in Area", i, "&"
}' | "$PROGRAM" run > story
grep -q '^Changes: 150000 done, 0 superseded, 0 unconfirmed' story
[ "$(grep -c 'shows no homes' story)" = 50 ]
[ "$(grep -c 'shows 1,000 homes' story)" = 50 ]

# One home has 100,000 changes open at once, and many lose while the winners are still pending.
awk 'BEGIN {
  print "delay commits 200ms"
  for (i = 1; i <= 100000; i++) print "list elm", i, "Area &"
  print "wait\nheal\nsearch"
}' | "$PROGRAM" run > story
grep -Eq '^Changes: [1-9][0-9]* done, [1-9][0-9]* superseded, 0 unconfirmed' story
grep -q '^ *elm: $100,000 in Area' story

# A slow follower misses the start of a stream of changes, and rejects seconds' worth of the rest.
awk 'BEGIN {
  print "crash n2\nslow n2 4s\nwait 4s\nrestart"
  for (i = 0; i < 20000; i++) print "list home-" i, i, "Area &\nwait 1ms"
  print "wait 20s\nheal\ncrash n4\ncrash n5\nwithdraw home-0"
}' | "$PROGRAM" run > story
grep -q '^Changes: 20001 done, 0 superseded, 0 unconfirmed' story

# A watch tells 150,000 changes, which are committed in two bursts, across a change of leader.
awk 'BEGIN {
  print "watch\nwatch in Area 1"
  for (i = 0; i < 100000; i++) print "list home-" i, 100000 + i, "Area", i % 100, "&"
  print "wait"
  for (i = 0; i < 100000; i += 2) print "withdraw home-" i, "&"
  print "wait 6ms\ncrash leader\nwait\nwait 60s"
}' | "$PROGRAM" run > story
grep -q '^Watches: 2 opened, 151000 changes told, 0 times in doubt' story
grep -q '#1 ends with 50,000 homes' story
grep -q '#2 ends with 1,000 homes' story

# 10,000 watches are open at once. Each home is in one of them, which is in doubt until it hears.
awk 'BEGIN {
  for (i = 0; i < 10000; i++) print "watch", i ".." i, "&"
  print "wait\ndelay notices 1500ms"
  for (i = 0; i < 10000; i += 100) print "list home-" i, i, "Area &"
  print "wait 2s"
  for (i = 1; i <= 10000; i += 2) print "unwatch", i, "&"
}' | "$PROGRAM" run > story
grep -q '^Watches: 10000 opened, 100 changes told, 100 times in doubt' story
grep -q ' 0 from leaders' story
[ "$(grep -c 'ends with 1 home' story)" = 100 ]
[ "$(grep -c 'ends with no homes' story)" = 9900 ]

# A watch saves up 100,000 gains for a minute. Then those homes are on show, and are withdrawn over
# 5s among 20,000 more gains. Another watch saves everything until its end.
awk 'BEGIN {
  print "watch every 60s\nwatch every 1000s"
  for (i = 0; i < 100000; i++) print "list home-" i, 100000 + i, "Area &"
  print "wait\nwait 60s"
  for (i = 0; i < 100000; i++) {
    print "withdraw home-" i, "&"
    if (i % 5 == 0) print "list new-" i, i, "Area &"
    if (i % 20 == 0) print "wait 1ms"
  }
  print "wait 2s"
}' | "$PROGRAM" run > story
grep -q '^Watches: 2 opened, 440000 changes told, 0 times in doubt' story
[ "$(grep -c 'ends with 20,000 homes' story)" = 2 ]
[ "$(grep -E '#2 (gains|loses)' story | awk '{ print $1 }' | uniq | wc -l)" -eq 1 ]

# 10,000 batched watches are open at once, each with its own interval.
awk 'BEGIN {
  for (i = 0; i < 10000; i++) print "watch every", i + 1 "ms", i ".." i, "&"
  print "wait"
  for (i = 0; i < 10000; i += 100) print "list home-" i, i, "Area &"
  print "wait 2s"
}' | "$PROGRAM" run > story
grep -q '^Watches: 10000 opened, 100 changes told, 0 times in doubt' story
