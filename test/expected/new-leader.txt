     7ms  n1 leads term 1
    19ms  #1 list 12-elm 450000 Riverside
    32ms  #1 is done after 13ms, at position 2
    52ms  isolate n1 n2
    52ms  crash n5
    52ms  #2 list 9-birch 410000 Riverside
    72ms  #3 search in Riverside
   112ms  restart
   112ms  elect n3
   121ms  n3 leads term 2
   138ms  #3 is answered after 66ms
             A majority had replied after 29ms:
               n2 had applied position 2; pending changes: 1 relevant, 0 unrelated
               n3 had applied position 2
               n4 had applied position 2
             It waited 37ms for 1 change:
               9-birch: off the market -> $410,000 in Riverside (position 3, term 1): discarded by a later leader
             At position 3, n5 shows 1 home:
               12-elm: $450,000 in Riverside
   169ms  #2 is done after 117ms, at position 4
   169ms  #4 withdraw 12-elm
   183ms  #4 is done after 14ms, at position 5
   183ms  slow n5 30ms
   183ms  #5 search in Riverside
   250ms  #5 is answered after 67ms
             A majority had replied after 67ms:
               n2 had applied position 2; pending changes: 1 relevant, 0 unrelated
               n4 had applied position 5
               n5 had applied position 5
             It didn't wait, as one node's position had already settled each relevant change.
             At position 5, n4 shows 1 home:
               9-birch: $410,000 in Riverside

Searches: 1 didn't wait (0 despite unrelated changes), 1 waited, 0 had no answer
Waited for: 0 committed, 1 discarded
Reports: 22 from followers, 0 from leaders
Changes: 3 done, 0 superseded, 0 unconfirmed
Watches: 0 opened, 0 changes told, 0 times in doubt
Leaders elected: 2
The audit found no broken rule.
