#!/bin/sh
# Two followers come back in different terms, and then the others fail. No node but n1 may lead.
set -eu

away='isolate n4;isolate n5;elect n4;elect n5;elect n5;wait 1s;heal'
for trouble in \
  'wait 100ms;crash n2;crash n3' \
  'wait 50ms;crash n2;crash n3' \
  'wait 50ms;crash n2' \
  'wait 50ms;slow n2 200ms;slow n3 200ms'
do
  echo "$away;$trouble;wait 2s" | tr ';' '\n' > scenario
  for seed in $(seq 1000); do "$PROGRAM" run scenario --seed "$seed"; done > stories
  [ "$(grep -c 'no broken rule' stories)" = 1000 ]
  if grep 'n[2-5] leads' stories; then exit 1; fi
done
