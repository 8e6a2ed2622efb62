#!/bin/sh
# Three hundred real check-ins arrive at once, while forty villages hold medics for pilots who are
# late. The ferries behind them have to get everyone else, and nobody more.
set -eu
. "$(dirname "$0")/helpers.sh"
patience=60
kill_started_at_exit

"$PROGRAM" drill open
for number in $(seq 100); do "$PROGRAM" drill need "ferry$number" boat radio; done
for number in $(seq 40); do
  "$PROGRAM" drill need "village$number" medic medic medic medic pilot --urgency 9 --hold 1h
done

# Of these, 160 medics are held. In whatever order they come, the other 140 can make 70 teams.
for number in $(seq 100); do
  start_accepting "a$number" medic boat
  start_accepting "b$number" medic radio
  start_accepting "c$number" boat radio
done

await_teams 70 ferry
"$PROGRAM" drill status > status
[ "$(grep -c 'holding [0-9]*m; short of pilot$' status)" = 40 ]
[ "$(grep -c 'short of boat, radio$' status)" = 30 ]

# One village's hold runs out, with nobody arriving, and its four medics make two more teams.
"$PROGRAM" drill hold village40 1s
await_teams 72 ferry

for number in $(seq 39); do start_accepting "pilot$number" pilot; done
await_teams 39 village
"$PROGRAM" drill status | grep -qx 'Volunteers waiting: none'
if grep 'muster:' ./*.err; then exit 1; fi
