#!/bin/sh
# Runs the built program, $PROGRAM, on real files. It starts in an empty folder.
set -eu

mkdir -p driver/ttyS0
for file in generation breaks framing parity overruns; do echo 1 > driver/ttyS0/$file; done
"$PROGRAM" driver 2> log
grep -F '"msg":"baseline","port":"ttyS0","generation":1,"breaks":1' log
