#!/bin/sh
# Three hundred real check-ins arrive at once, while forty villages hold medics for pilots who are
# late. The ferries behind them have to get everyone else, and nobody more.
set -eu

started=""
trap 'kill -KILL $started 2> /dev/null || true' EXIT

check_in() {
  "$PROGRAM" drill check-in "$@" --yes > "$1.out" 2> "$1.err" &
  started="$started $!"
}

await_teams() {
  for _ in $(seq 600); do
    [ "$(ls drill/teams | grep -c "$1")" -lt "$2" ] || return 0
    sleep 0.1
  done
  "$PROGRAM" drill status
  exit 1
}

"$PROGRAM" drill open
for number in $(seq 100); do "$PROGRAM" drill need "ferry$number" boat radio; done
for number in $(seq 40); do
  "$PROGRAM" drill need "village$number" medic medic medic medic pilot --urgency 9 --hold 1h
done

# Of these, 160 medics are held. In whatever order they come, the other 140 can make 70 teams.
for number in $(seq 100); do
  check_in "a$number" medic boat
  check_in "b$number" medic radio
  check_in "c$number" boat radio
done

await_teams ferry 70
"$PROGRAM" drill status > status
[ "$(grep -c 'holding [0-9]*m; short of pilot$' status)" = 40 ]
[ "$(grep -c 'short of boat, radio$' status)" = 30 ]

# One village's hold runs out, with nobody arriving, and its four medics make two more teams.
"$PROGRAM" drill hold village40 1s
await_teams ferry 72

for number in $(seq 39); do check_in "pilot$number" pilot; done
await_teams village 39
"$PROGRAM" drill status | grep -qx 'Volunteers waiting: none'
if grep 'muster:' ./*.err; then exit 1; fi
