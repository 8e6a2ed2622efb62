#!/bin/sh
# A hold ends while a thousand real check-ins are waiting. Their two hundred teams, and a status
# that starts just after, have to take under a minute. Run it in an empty folder, with the built
# program's whole path in PROGRAM.
set -eu
. "$(dirname "$0")/../test/helpers.sh"
kill_started_at_exit

"$PROGRAM" drill open
"$PROGRAM" drill need top pilot $(yes medic | head -1000) --urgency 9 --hold 1h
for number in $(seq 200); do "$PROGRAM" drill need "v$number" medic medic medic medic medic; done
for number in $(seq 1000); do
  start_accepting "c$number" medic
  until [ -s "c$number.out" ]; do kill -0 $!; sleep 0.01; done
done

began=$(date +%s)
report() { took=$(($(date +%s) - began)); echo "$1 after $took s"; }

"$PROGRAM" drill release top
report "everyone was called"
timeout 300 "$PROGRAM" drill status > status
report "the status came"
for _ in $(seq 600); do
  [ "$(cat ./*.out | grep -c '^Go to')" -lt 1000 ] || break
  sleep 0.5
done

[ "$(cat ./*.out | grep -c '^Go to')" = 1000 ]
[ "$(ls drill/teams | wc -l)" = 200 ]
report "everyone was sent"
if grep 'muster:' ./*.err; then exit 1; fi
[ "$took" -lt 60 ]
