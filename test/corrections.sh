#!/bin/sh
# A hundred real check-ins all correct their skills at once, several times over, while the status is
# read. Each has to keep their place throughout, and end up with just what they typed.
set -eu
. "$(dirname "$0")/helpers.sh"
patience=60
kill_started_at_exit

type_to_all() {
  for number in $(seq 100); do printf "$1" | sed "s/N/$number/g" > "v$number.in"; done
}

volunteers() { "$PROGRAM" drill status | sed '1,/^Volunteers waiting/d'; }

"$PROGRAM" drill open
for number in $(seq 100); do start_check_in "v$number" medik; done
await_lines 100 'is checked in'
volunteers > before
[ "$(wc -l < before)" = 100 ]

type_to_all 'skills a\nskills b, c\nskills "own N" radio\n'
for _ in $(seq 5); do [ "$(volunteers | cut -d: -f1)" = "$(cut -d: -f1 before)" ]; done
await_lines 300 'Your skills are now'
volunteers > after
sed 's/v\([0-9]*\): medik/v\1: own \1, radio/' before | diff - after

# A line has no limit.
{ printf 'skills '; seq -s , 100000; } > v1.in
await_lines 1 ', 99999, 100000. You still have place'
echo 'skills radio' > v1.in
await_lines 302 'Your skills are now'

# Everyone is called as a result of a correction, their own or another's.
for number in $(seq 50); do "$PROGRAM" drill need "village$number" medic medic; done
type_to_all 'skills medic\n'
await_lines 100 'needs you as medic'
for number in $(seq 100); do
  sed -n 's/^Type "\(yes [0-9]*\)".*/\1/p' "v$number.out" > "v$number.in"
done

await_lines 100 '^Go to'
if grep 'fell through' ./*.out || grep 'muster:' ./*.err; then exit 1; fi
