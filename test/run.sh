#!/bin/sh
# Tests the built program, $PROGRAM, with real files and processes. It runs in an empty folder.
set -eu

"$PROGRAM" init g --max-gap 10
"$PROGRAM" status g | grep -qx 'term 0: nobody has led yet'
