#!/bin/sh
# Reloads 48 real ports at once. Each new load has 6 framing errors, written before its generation.
set -eu

ports=$(seq -f ttyS%g 0 47)

write_all() {
  for port in $ports; do echo "$2" > "driver/$port/$1"; done
}

count() { grep -cF -- "$1" log || true; }

# Waits up to 20 seconds for the log to have this text for every port.
await_all() {
  for _ in $(seq 400); do
    if [ "$(count "$1")" -ge 48 ]; then return; fi
    sleep 0.05
  done
  echo "expected $1 for each port in:"
  cat log
  exit 1
}

for port in $ports; do mkdir -p "driver/$port"; done
for file in breaks framing parity overruns; do write_all $file 0; done
write_all generation 1

: > log
"$PROGRAM" driver --settle 1s 2> log &
watcher=$!
trap 'kill -KILL $watcher 2> /dev/null || true' EXIT
await_all '"msg":"baseline"'

write_all framing 6
sleep 0.02
write_all generation 2
await_all '"msg":"reload"'

# A stop logs anything that's still held.
kill -TERM $watcher
wait $watcher || [ $? = 143 ]
[ "$(count '"counter":"framing","delta":6,"total":6')" = 48 ]
[ "$(wc -l < log)" = $((3 * 48)) ]
