#!/bin/sh
# Tries the built program, $PROGRAM, in an empty folder.
set -eu

cat > scenario <<END
list 12-elm 450000 Riverside
wait 20ms
delay notices 300ms
withdraw 12-elm
search in Riverside
END

"$PROGRAM" run scenario > story
grep -q '12-elm: $450,000 in Riverside -> off the market .*: committed' story
grep -q 'shows no homes' story

# The same seed gives the same run, and another gives another.
"$PROGRAM" run < scenario | cmp - story
if "$PROGRAM" run --seed 2 scenario | cmp -s - story; then exit 1; fi

code=0
echo 'sell 12-elm' | "$PROGRAM" run 2> error || code=$?
[ "$code" = 2 ]
grep -q 'line 1: unknown step' error
