# A withdrawal is complete, but no follower has heard so yet. Only the search that it affects waits.
nodes 3
list 12-elm 450000 Riverside
list 7-oak 380000 Riverside
list 3-pine 900000 Hilltop
wait 20ms

delay notices 300ms
withdraw 12-elm
search ..500000 in Riverside &
search in Hilltop &
