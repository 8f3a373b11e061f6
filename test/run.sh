#!/bin/sh
# Runs the built program, $PROGRAM, on real files. It starts in an empty folder.
set -eu

# Gives a port this generation, and this total in each of its counters.
load() {
  mkdir -p "driver/$1"
  for file in breaks framing parity overruns; do echo "$3" > "driver/$1/$file"; done
  echo "$2" > "driver/$1/generation"
}

# Waits up to 20 seconds for the log to have this text.
await() {
  for _ in $(seq 400); do
    if grep -qF -- "$1" log; then return; fi
    sleep 0.05
  done
  echo "expected $1 in:"
  cat log
  exit 1
}

load ttyS0 1 4294967290
: > log
"$PROGRAM" driver --settle 1s 2> log &
watcher=$!
trap 'kill -KILL $watcher 2> /dev/null || true' EXIT
await '"msg":"baseline","port":"ttyS0","generation":1,"breaks":4294967290'

echo 4294967293 > driver/ttyS0/breaks
await '"counter":"breaks","delta":3,"total":4294967293'

echo 2 > driver/ttyS0/new && mv driver/ttyS0/new driver/ttyS0/parity
await '"msg":"wrap","port":"ttyS0","counter":"parity","from":4294967290,"to":2'
await '"counter":"parity","delta":8,"total":2'

await '"msg":"over threshold","port":"ttyS0","window":"60s","threshold":10,"errors":11'

load ttyS0 2 1
await '"msg":"reload","port":"ttyS0","from":1,"to":2'
await '"counter":"overruns","delta":1,"total":1'
[ "$(grep -c '"msg":"wrap"' log)" = 1 ]

rm -r driver
await '"msg":"watch lost"'
load ttyS0 3 6
await '"msg":"reload","port":"ttyS0","from":2,"to":3'
echo 15 > driver/ttyS0/framing
await '"counter":"framing","delta":9,"total":15'

# Linux doesn't report the removal of a folder that's open, as it is when a shell is in it.
exec 3< driver
rm -r driver/ttyS0
sleep 0.5
rmdir driver
load ttyS0 4 0
await '"msg":"reload","port":"ttyS0","from":3,"to":4'
sleep 1.5  # By now the watcher has no reason of its own to read the port again.
echo 50 > driver/ttyS0/parity
await '"counter":"parity","delta":50,"total":50'
exec 3<&-

kill -TERM $watcher
code=0
wait $watcher || code=$?
[ $code = 143 ]
