#!/bin/sh
# Takes the built program, $PROGRAM, through one drill with real locks and signals. It runs in an
# empty folder.
set -eu
. "$(dirname "$0")/helpers.sh"
kill_started_at_exit

expect_exit() {
  code=0
  wait "$1" || code=$?
  [ "$code" = "$2" ] || { echo "expected exit code $2, but got $code"; exit 1; }
}

"$PROGRAM" drill open
"$PROGRAM" drill need Kalapara medic boat --urgency 3
check_in ann medic boat; ann=$!

# The card's lock is an ordinary flock, which other programs can see.
if flock --nonblock --shared drill/cards/ann.json true; then echo "the card isn't locked"; exit 1; fi

# Ann shifts to the boat to make room for Bob, who is then killed.
check_in bob medic; bob=$!
await ann 'Call 1: kalapara needs you as boat.'
echo 'yes 1' > ann.in
await ann "You've accepted."
kill -KILL "$bob"
await ann 'Call 1 fell through. You still have place 1.'

check_in cy boat; cy=$!
await ann 'Call 2: kalapara needs you as medic.'
kill -TERM "$cy"
expect_exit "$cy" 143
await ann 'Call 2 fell through. You still have place 1.'

check_in di boat --yes; di=$!
await ann 'Call 3:'
echo 'yes 3' > ann.in
expect_exit "$ann" 0
expect_exit "$di" 0
await di 'Go to kalapara as boat. Your team: ann (medic), di (boat).'

# Eve doesn't answer.
check_in eve radio; eve=$!
"$PROGRAM" drill need Teknaf radio --answer-within 1s
expect_exit "$eve" 3

# Flo answers at once, but another program holds the desk for longer than she was given.
check_in flo cook; flo=$!
"$PROGRAM" drill need Amtali cook --answer-within 3s
await flo 'Type "yes 5"'
flock drill/desk sh -c 'echo yes 5 > flo.in; sleep 4'
expect_exit "$flo" 0

"$PROGRAM" drill status > status
diff - status <<END
Teams:
  amtali: flo (cook)
  kalapara: ann (medic), di (boat)
Calls: none
Villages waiting:
  teknaf, urgency 0: radio; short of radio
Volunteers waiting: none
END
started=""
