# A buyer watches Riverside. No follower hears of a withdrawal for 2s, so the watch is in doubt.
nodes 3
list 12-elm 450000 Riverside
watch ..500000 in Riverside
list 7-oak 380000 Riverside
list 3-pine 900000 Hilltop
wait 200ms

delay notices 2s
withdraw 12-elm
unwatch 2
