     7ms  n1 leads term 1
    16ms  #1 list 3-pine 900000 Hilltop
    29ms  #1 is done after 13ms, at position 2
    29ms  #2 list 5-ash 600000 Hilltop
    44ms  #2 is done after 15ms, at position 3
    64ms  delay commits 200ms
    64ms  #3 list 3-pine 480000 Hilltop
    84ms  #4 search 800000..
    84ms  #5 search ..500000
    84ms  #6 search 550000..750000
    94ms  #6 is answered after 10ms
             A majority had replied after 10ms:
               n2 had applied position 3; pending changes: 0 relevant, 1 unrelated
               n3 had applied position 3; pending changes: 0 relevant, 1 unrelated
             It didn't wait, as no pending change could affect it.
             At position 3, n2 shows 1 home:
               5-ash: $600,000 in Hilltop
   276ms  #3 is done after 212ms, at position 4
   289ms  #4 is answered after 205ms
             A majority had replied after 7ms:
               n2 had applied position 3; pending changes: 1 relevant, 0 unrelated
               n3 had applied position 3; pending changes: 1 relevant, 0 unrelated
             It waited 198ms for 1 change:
               3-pine: $900,000 in Hilltop -> $480,000 in Hilltop (position 4, term 1): committed
             At position 4, n3 shows no homes.
   289ms  #5 is answered after 205ms
             A majority had replied after 10ms:
               n2 had applied position 3; pending changes: 1 relevant, 0 unrelated
               n3 had applied position 3; pending changes: 1 relevant, 0 unrelated
             It waited 195ms for 1 change:
               3-pine: $900,000 in Hilltop -> $480,000 in Hilltop (position 4, term 1): committed
             At position 4, n2 shows 1 home:
               3-pine: $480,000 in Hilltop

Searches: 1 didn't wait (1 despite unrelated changes), 2 waited, 0 had no answer
Waited for: 2 committed, 0 discarded
Reports: 46 from followers, 0 from leaders
Changes: 3 done, 0 superseded, 0 unconfirmed
Watches: 0 opened, 0 changes told, 0 times in doubt
Leaders elected: 1
The audit found no broken rule.
