#!/bin/sh
# In a big drill, a process has to try less often as it waits for the desk, whatever it wants it
# for. A thousand may be waiting at once, and each try takes time from the process that has the
# turn.
set -eu
. "$(dirname "$0")/helpers.sh"
kill_started_at_exit

# measure NAME ARGUMENT...
# Starts a command whose wakeups are counted. It mustn't inherit this script's hold on the desk.
measure() {
  name=$1
  shift
  start "$name" "$PROGRAM" drill "$@" 9>&-
  echo $! > "$name.pid"
}

wakeups() { sed -n 's/^voluntary_ctxt_switches:\s*//p' "/proc/$(cat "$1")/status"; }

"$PROGRAM" drill open
for name in rung accepting correcting leaving; do
  measure "$name" check-in "$name" "$name"
  await "$name" 'is checked in'
done

"$PROGRAM" drill need teknaf accepting
await accepting 'Type "yes 1"'

exec 9< drill/desk
flock 9
for number in $(seq 1000); do : > "drill/cards/c$number.json"; done
echo >> drill/cards/rung.json
echo 'yes 1' > accepting.in
echo 'skills medic' > correcting.in
echo no > leaving.in
measure arriving check-in arriving boat
measure asking need amtali pilot
measure looking status

sleep 5
for file in *.pid; do wakeups "$file" > "$file.before"; done
began=$(date +%s%N)
sleep 2

is_quiet=true
for file in *.pid; do
  rate=$((($(wakeups "$file") - $(cat "$file.before")) * 1000000000 / ($(date +%s%N) - began)))
  echo "${file%.pid} woke $rate times a second"
  [ "$rate" -lt 450 ] || is_quiet=false
done

flock --unlock 9
await accepting 'Go to teknaf'
await correcting 'Your skills are now'
await leaving "You're checked out"
await arriving 'is checked in'
$is_quiet
