# What the scripts share. Each sources this file, which isn't a script itself.

# How many seconds an await may take. A script can change it.
patience=30

# Kills the processes in $started when this shell exits. A subshell has to call it for itself.
kill_started_at_exit() {
  started=""
  trap 'kill -KILL $started 2> /dev/null || true' EXIT
}

# start NAME COMMAND...
# Runs the command in the background, and leaves its id in $!. Its input is the pipe NAME.in, which
# never ends, and its output goes to NAME.out and NAME.err.
start() {
  files=$1
  shift
  mkfifo "$files.in"
  : > "$files.out"
  "$@" <> "$files.in" >> "$files.out" 2> "$files.err" &
  started="$started $!"
}

# start_check_in NAME SKILL...
start_check_in() { start "$1" "$PROGRAM" drill check-in "$@"; }

# check_in NAME SKILL...
# The same, but returns only once they have their place.
check_in() {
  start_check_in "$@"
  await "$1" 'is checked in'
}

# start_accepting NAME SKILL...
# Starts a check-in with --yes. That needs no pipe, so a crowd of them starts closer together.
start_accepting() {
  "$PROGRAM" drill check-in "$@" --yes > "$1.out" 2> "$1.err" &
  started="$started $!"
}

# eventually COMMAND...
# Tries the command until it succeeds, and fails if the patience runs out first.
eventually() {
  for _ in $(seq $((patience * 20))); do
    if "$@"; then return; fi
    sleep 0.05
  done
  return 1
}

# await NAME TEXT
# Waits until NAME.out has the text.
await() {
  eventually grep -qF -- "$2" "$1.out" && return
  echo "${PWD##*/}/$1 never printed '$2': $(cat "$1.out" "$1.err")"
  exit 1
}

# await_lines COUNT PATTERN
# Waits until that many lines match, in all the .out files together.
await_lines() {
  eventually has_lines "$1" "$2" && return
  echo "fewer than $1 lines matched '$2'"
  exit 1
}

has_lines() { [ "$(cat ./*.out | grep -c -- "$2")" -ge "$1" ]; }

# await_teams COUNT PREFIX
# Waits until that many villages whose names begin with the prefix have their teams.
await_teams() {
  eventually has_teams "$1" "$2" && return
  "$PROGRAM" drill status
  exit 1
}

has_teams() { [ "$(ls drill/teams | grep -c "^$2")" -ge "$1" ]; }
