# A leader that's cut off takes a change that it can never commit. A search hears of it from n2, and
# waits until a new leader discards it. The client then sends the change again.
nodes 5
list 12-elm 450000 Riverside
wait 20ms

isolate n1 n2
crash n5
list 9-birch 410000 Riverside &
wait 20ms
search in Riverside &
wait 40ms
restart
elect n3
wait

# n1 and n2 are still cut off, and still have 12-elm on the market.
withdraw 12-elm
slow n5 30ms
search in Riverside
