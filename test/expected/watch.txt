     7ms  n1 leads term 1
    16ms  #1 list 12-elm 450000 Riverside
    29ms  #1 is done after 13ms, at position 2
    29ms  #2 watch ..500000 in Riverside
    38ms  #2 is answered after 9ms
             A majority had replied after 9ms:
               n2 had applied position 2
               n3 had applied position 2
             It didn't wait, as no pending change could affect it.
             At position 2, n2 shows 1 home:
               12-elm: $450,000 in Riverside
    38ms  #3 list 7-oak 380000 Riverside
    51ms  #3 is done after 13ms, at position 3
    51ms  #4 list 3-pine 900000 Hilltop
    62ms  #4 is done after 11ms, at position 4
   156ms  #2 gains 7-oak at position 3: off the market -> $380,000 in Riverside
   262ms  delay notices 2000ms
   262ms  #5 withdraw 12-elm
   276ms  #5 is done after 14ms, at position 5
   276ms  unwatch 2
  1149ms  #2 is in doubt
  2281ms  #2 loses 12-elm at position 5: $450,000 in Riverside -> off the market
  2281ms  #2 is sure again
  2281ms  #2 ends with 1 home

Searches: 1 didn't wait (0 despite unrelated changes), 0 waited, 0 had no answer
Waited for: 0 committed, 0 discarded
Reports: 207 from followers, 0 from leaders
Changes: 4 done, 0 superseded, 0 unconfirmed
Watches: 1 opened, 2 changes told, 1 times in doubt
Leaders elected: 1
The audit found no broken rule.
