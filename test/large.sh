#!/bin/sh
# Changes over a line of 1,000 machines behind 3,000 old items. Each machine rejects one of them.
set -eu

# Prints the template once for each machine, with its number in place of N.
for_machines() {
  seq 1000 | sed "s/.*/$(printf %s "$1" | sed 's/N/\&/g')/" | paste -sd, -
}

machines=$(for_machines '{"name":"mN","cycle_ms":1,"limits":{"x":{"min":0,"max":N}},"rejects":[N]}')
echo "{\"product\":\"cola\",\"old_items\":3000,\"infeed_ms\":1,\"machines\":[$machines]}" > line.json
echo "{\"product\":\"tea\",\"settings\":{$(for_machines '"mN":{"x":N}')}}" > tea.json

"$PROGRAM" line.json tea.json > out 2> err
[ "$(grep -Ec '^m([0-9]+) +tea +\1$' out)" = 1000 ]

# Every old item is gone, a new one is finished, and the totals add up.
tail -n 1 out | awk '{ exit !($4 > 2000 && $7 == 1000 && $10 == 0 && $1 == $4 + $7 + $14) }'

# The same holds across a stop of the half-switched line.
code=0
"$PROGRAM" line.json tea.json --save stop --fault m500=restart@3001 > out 2> err || code=$?
[ "$code" = 3 ]
set_aside=$(tail -n 1 out | awk '{ print $10 }')

"$PROGRAM" line.json tea.json --show stop | cmp - out

"$PROGRAM" line.json tea.json --resume stop > out 2> err
[ "$(grep -Ec '^m([0-9]+) +tea +\1$' out)" = 1000 ]
tail -n 1 out | awk -v aside="$set_aside" '{
  exit !($4 > 2000 && $7 == 1000 && $10 == aside && aside > 0 && $1 == $4 + $7 + $10 + $14)
}'

# After an early stop, the old batch grows by as many items as were set aside.
code=0
"$PROGRAM" line.json tea.json --save stop --fault m5=jam@1500 > out 2> err || code=$?
[ "$code" = 3 ]
set_aside=$(tail -n 1 out | awk '{ print $10 }')

"$PROGRAM" line.json tea.json --resume stop --make-up > out 2> err
grep -qx "The cola batch now ends at item $((3000 + set_aside))\." out
tail -n 1 out | awk -v aside="$set_aside" '{
  exit !($4 > 2000 && $7 == 1000 && $10 == aside && aside > 0 && $1 == $4 + $7 + $10 + $14)
}'

# With no patience, 5,000 fast machines change over too, in eight runs at once.
machines=$(seq 5000 | sed 's/.*/{"name":"m&","cycle_ms":9}/' | paste -sd, -)
echo "{\"product\":\"cola\",\"old_items\":1,\"infeed_ms\":9,\"machines\":[$machines]}" > line.json
echo '{"product":"tea","settings":{}}' > tea.json
for run in $(seq 8); do
  "$PROGRAM" line.json tea.json --patience 0 > "out$run" 2> "err$run" &
done
wait
[ "$(cat out? | grep -c '^Changed over')" = 8 ]
