#!/bin/sh
# Runs the built program, $PROGRAM, in an empty folder.
set -eu

"$PROGRAM" drill open
"$PROGRAM" drill need Kalapara medic boat --urgency 3
"$PROGRAM" drill status | grep -qF 'kalapara, urgency 3: medic, boat'
