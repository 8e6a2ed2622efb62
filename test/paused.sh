#!/bin/sh
# Ann pauses a real terminal with Ctrl-S. Each case has a drill of its own, and all run at once.
set -eu
. "$(dirname "$0")/helpers.sh"
patience=15

ctrl_s='\023'
ctrl_q='\021'

# The terminal's keys are the pipe NAME.in, and its screen is NAME.out.
check_in_at_terminal() {
  start "$1" env SHELL=/bin/sh script -qfc "exec '$PROGRAM' drill check-in $*" /dev/null
  await "$1" 'is checked in'
}

press() { printf "$2" 1<> "$1.in"; }

call_while_paused() {
  press ann "$ctrl_s"
  sleep 1
  "$PROGRAM" drill need teknaf "$@"
}

gets_the_whole_time() {
  call_while_paused medic boat --answer-within 5s
  await bob 'Type "yes 1"'
  press bob 'yes 1\n'
  sleep 3.5
  press ann "$ctrl_q"
  await ann 'within 5s'
  sleep 3.5
  press ann 'yes 1\n'
  await ann 'Go to teknaf'
}

gets_no_more_time() {
  call_while_paused medic --answer-within 3s
  sleep 1
  press ann "$ctrl_q"
  await ann "You didn't accept a call in time"
}

# Nobody else is there to notice.
misses_the_call_alone() {
  press bob 'no\n'
  await bob "You're checked out"
  call_while_paused medic --answer-within 1s
  sleep 5
  "$PROGRAM" drill status > status.out
  await status 'Calls: none'
  press ann "${ctrl_q}yes 1\n"
  await ann "You didn't accept a call in time"
}

cannot_accept_unseen() {
  call_while_paused medic
  sleep 1
  press ann "yes 1\n"
  sleep 0.1
  press ann "$ctrl_q"
  await ann 'Type "yes 1" to accept'
  press ann 'yes 1\n'
  await ann 'Go to teknaf'
}

# The reply to her yes is held back, and so is a report of trouble.
can_still_leave() {
  "$PROGRAM" drill need teknaf medic boat
  await ann 'Type "yes 1"'
  await bob 'Type "yes 1"'
  press ann "${ctrl_s}yes 1\n"
  sleep 1
  echo '{' > drill/requests/amtali.json
  press ann 'skills medic radio\n'
  sleep 1
  rm drill/requests/amtali.json
  press ann 'no\n'
  sleep 2
  press bob 'yes 1\n'
  await bob 'Call 1 fell through'
  press ann "$ctrl_q"
  await ann "You're checked out"
}

running=""
for case in gets_the_whole_time gets_no_more_time misses_the_call_alone cannot_accept_unseen \
    can_still_leave; do
  (
    kill_started_at_exit
    mkdir "$case"
    cd "$case"
    "$PROGRAM" drill open
    check_in_at_terminal ann medic
    check_in_at_terminal bob boat
    "$case"
  ) &
  running="$running $!"
done

code=0
for job in $running; do wait "$job" || code=1; done
exit "$code"
