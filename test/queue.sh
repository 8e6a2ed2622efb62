#!/bin/sh
# In a big drill, a process has to try less often as it waits for the desk, whatever it wants it
# for. A thousand may be waiting at once, and each try takes time from the process that has the
# turn.
set -eu

started=""
trap 'kill -KILL $started 2> /dev/null || true' EXIT

start() {
  name=$1
  shift
  mkfifo "$name.in"
  : > "$name.out"
  "$PROGRAM" drill "$@" <> "$name.in" >> "$name.out" 2>&1 9>&- &
  started="$started $!"
  echo $! > "$name.pid"
}

await() {
  for _ in $(seq 600); do
    if grep -qF "$2" "$1.out"; then return; fi
    sleep 0.05
  done
  echo "$1 never printed '$2': $(cat "$1.out")"
  exit 1
}

wakeups() { sed -n 's/^voluntary_ctxt_switches:\s*//p' "/proc/$(cat "$1")/status"; }

"$PROGRAM" drill open
for name in rung accepting correcting leaving; do
  start "$name" check-in "$name" "$name"
  await "$name" 'is checked in'
done

"$PROGRAM" drill need teknaf accepting
await accepting 'Type "yes 1"'

exec 9< drill/desk
flock 9
for number in $(seq 1000); do : > "drill/cards/c$number.json"; done
echo >> drill/cards/rung.json
echo 'yes 1' > accepting.in
echo 'skills medic' > correcting.in
echo no > leaving.in
start arriving check-in arriving boat
start asking need amtali pilot
start looking status

sleep 5
for file in *.pid; do wakeups "$file" > "$file.before"; done
began=$(date +%s%N)
sleep 2

is_quiet=true
for file in *.pid; do
  rate=$((($(wakeups "$file") - $(cat "$file.before")) * 1000000000 / ($(date +%s%N) - began)))
  echo "${file%.pid} woke $rate times a second"
  [ "$rate" -lt 450 ] || is_quiet=false
done

flock --unlock 9
await accepting 'Go to teknaf'
await correcting 'Your skills are now'
await leaving "You're checked out"
await arriving 'is checked in'
$is_quiet
