#!/bin/sh
# Two hundred real check-ins race to form thirty teams, while a tenth of them are killed.
set -eu
. "$(dirname "$0")/helpers.sh"
patience=60
kill_started_at_exit

"$PROGRAM" drill open
for village in $(seq 30); do
  "$PROGRAM" drill need "village$village" medic boat boat radio --urgency $((village % 3))
done

# Each name spells out its skills, so that the teams can be checked from the status alone. Those who
# aren't killed can staff every village, however the earlier teams were chosen.
doomed=""
for number in $(seq 200); do
  case $((number % 4)) in
    0) skills="medic boat radio" ;;
    1) skills="boat" ;;
    2) skills="boat radio medic" ;;
    3) skills="radio medic" ;;
  esac
  name="$number-$(echo "$skills" | tr ' ' -)"
  start_accepting "$name" $skills
  if [ $((number % 10)) = 0 ]; then
    [ -z "$doomed" ] || kill -KILL "$doomed" 2> /dev/null || true
    doomed=$!
  fi
done

await_teams 30 village
"$PROGRAM" drill status | sed -n 's/^  \(village[0-9]*: \)/\1/p' > teams
[ "$(wc -l < teams)" = 30 ] || { "$PROGRAM" drill status; exit 1; }

# Every role is covered by someone qualified, and nobody appears twice.
medic='[0-9a-z-]*medic[a-z-]* \(medic\)'
boat='[0-9a-z-]*boat[a-z-]* \(boat\)'
radio='[0-9a-z-]*radio[a-z-]* \(radio\)'
if grep -Ev "^village[0-9]+: $medic, $boat, $boat, $radio\$" teams; then exit 1; fi
[ "$(grep -Eo '[0-9]+-[a-z-]+' teams | sort -u | wc -l)" = 120 ]

# Whatever a volunteer was told is what was published, and nobody met any trouble.
sed -n 's/^Go to \([a-z0-9]*\) as [a-z]*\. Your team: \(.*\)\.$/\1: \2/p' ./*.out > told
[ -s told ]
if grep -vxFf teams told; then exit 1; fi
if grep 'muster:' ./*.err; then exit 1; fi
