# While its commit is delayed, a price cut matters to the range that the home leaves and to the one
# that it enters, but not to the range between them.
nodes 3
list 3-pine 900000 Hilltop
list 5-ash 600000 Hilltop
wait 20ms

delay commits 200ms
list 3-pine 480000 Hilltop &
wait 20ms
search 800000.. &
search ..500000 &
search 550000..750000 &
