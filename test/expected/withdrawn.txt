     7ms  n1 leads term 1
    16ms  #1 list 12-elm 450000 Riverside
    29ms  #1 is done after 13ms, at position 2
    29ms  #2 list 7-oak 380000 Riverside
    44ms  #2 is done after 15ms, at position 3
    44ms  #3 list 3-pine 900000 Hilltop
    57ms  #3 is done after 13ms, at position 4
    77ms  delay notices 300ms
    77ms  #4 withdraw 12-elm
    93ms  #4 is done after 16ms, at position 5
    93ms  #5 search ..500000 in Riverside
    93ms  #6 search in Hilltop
   100ms  #6 is answered after 7ms
             A majority had replied after 7ms:
               n2 had applied position 4; pending changes: 0 relevant, 1 unrelated
               n3 had applied position 4; pending changes: 0 relevant, 1 unrelated
             It didn't wait, as no pending change could affect it.
             At position 4, n2 shows 1 home:
               3-pine: $900,000 in Hilltop
   399ms  #5 is answered after 306ms
             A majority had replied after 9ms:
               n2 had applied position 4; pending changes: 1 relevant, 0 unrelated
               n3 had applied position 4; pending changes: 1 relevant, 0 unrelated
             It waited 297ms for 1 change:
               12-elm: $450,000 in Riverside -> off the market (position 5, term 1): committed
             At position 5, n3 shows 1 home:
               7-oak: $380,000 in Riverside

Searches: 1 didn't wait (1 despite unrelated changes), 1 waited, 0 had no answer
Waited for: 1 committed, 0 discarded
Reports: 34 from followers, 0 from leaders
Changes: 4 done, 0 superseded, 0 unconfirmed
Watches: 0 opened, 0 changes told, 0 times in doubt
Leaders elected: 1
The audit found no broken rule.
