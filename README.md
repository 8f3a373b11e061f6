# Serial Counter Watcher

This Linux program tells a lab's engineers when a serial line begins to fail. It watches a driver's
running totals of breaks, framing errors, parity errors and overruns, and logs how much each one
grows. It tells a driver reload from a 32-bit wrap, and warns when a port's rate of errors goes over
its threshold. It can only read the folder that it's given, and write the file that `--state` names.

## Running it
The driver's folder has a folder for each port, with the files `breaks`, `framing`, `parity`,
`overruns` and `generation`. Each holds a decimal number and a newline, and the generation goes up
whenever the driver is reloaded. This example builds the watcher, and then plays the driver:

    stet build
    mkdir -p tmp/driver/ttyS0
    for f in breaks framing overruns generation; do echo 0 > tmp/driver/ttyS0/$f; done
    echo 4294967290 > tmp/driver/ttyS0/parity
    tmp/main tmp/driver --port ttyS0=5 &
    sleep 1; echo 2 > tmp/driver/ttyS0/parity
    sleep 1; kill $!

The log goes to standard error, as JSON lines. Each also has a `time`, which is left out here.

    {"level":"info","msg":"baseline","port":"ttyS0","generation":0,"breaks":0,"framing":0,"parity":4294967290,"overruns":0}
    {"level":"info","msg":"wrap","port":"ttyS0","counter":"parity","from":4294967290,"to":2}
    {"level":"info","msg":"delta","port":"ttyS0","counter":"parity","delta":8,"total":2}
    {"level":"warn","msg":"over threshold","port":"ttyS0","window":"60s","threshold":5,"errors":8}

A reload writes a port's five files in any order, so a total that changes may already be the new
load's. Growth is therefore *held* for a *settling time* before it's logged, or for up to two around
a reload. A port's rate is the sum of all four counters' deltas in a sliding window of time.

| Option | Default | Meaning |
|-|-|-|
| `--threshold N` | 10 | Warn when a port has more than N errors in the window. |
| `--port NAME=N` | | Give one port a threshold of its own. This can be repeated. |
| `--window DURATION` | 60s | Count errors over this long. |
| `--settle DURATION` | 100ms | Allow a reload this long to change a port's five files. |
| `--state FILE` | | Remember in FILE what has been logged, and carry on from there next time. |
| `--forget DURATION` | | Forget a port once its folder has been gone this long. It must be over 0s. |

### What the log says
Set `LOG_LEVEL=warn` to see the warnings alone.

| `msg` | Meaning |
|-|-|
| `baseline` | Deltas count from these totals, which come a settling time after a port is first read. |
| `delta` | A counter grew. A delta of 0 isn't logged. |
| `wrap`, `reload` | A total fell in the same generation, or the generation changed. The deltas follow. |
| `over threshold`, `back within threshold` | A port's rate crossed its threshold. Each crossing has one line. |
| `unreadable`, `readable again` | A port's files have been missing or garbled for a second, or are mended. |
| `resumed` | A port is in the state file, and its deltas count from this generation and these totals. |
| `forgotten` | A port's folder has been gone for as long as `--forget` says. |
| `events lost` | The system dropped events, so every port is read again. |
| `watch lost`, `watching again` | The driver's folder was replaced or can't be watched, or is watched again. |
| `no ports yet` | The folder holds no port's folder at the start, as when it's a port's own. It's still watched. |
| `no such port yet` | `--port` names a port that isn't there at the start, and isn't in the state file. |
| `state not saved`, `state saved again` | Saves have begun to fail, and are tried each second, or one has worked. |
| `can't watch`, `can't use state` | The watcher can't start, and exits with 1 or 4. |

### How it ends
The watcher runs until it gets a signal. It then logs the rises that it holds, and ends by that
signal, even if its log has failed or its reader has stalled. Until then, a slow reader is waited
for, and loses no line. Otherwise the watcher exits with one of these codes, whether or not it can
log why.

| Code | Meaning |
|-|-|
| 1 | It can't watch the folder at the start. |
| 2 | An option is bad. |
| 3 | A line couldn't be written whole, as when the log's reader has ended or its file can't grow. The watcher ends within a second. |
| 4 | The state file can't be read, written or created, is in a folder that can't be written, is empty, damaged or something else, or is being used by another watcher. |

### Carrying on after a restart
Without `--state`, every start takes new baselines. With it, the time between two runs counts as a
pause of one watcher. The next run logs the errors that came meanwhile, which can warn, and any
lines that are *owed* because the last run's log didn't take them. Earlier errors count toward the
rate until they're a window old by the calendar clock, and a port that stands warned isn't warned of
again. After a stop by signal, with FILE working, nothing is repeated.

FILE is created if it doesn't exist, in a folder that must. It's locked while the watcher runs, and
replaced whole at most four times a second, when something has changed. To start afresh, stop the
watcher and remove FILE.

### Forgetting a port
A port that goes away keeps its last reading, in FILE too, and is compared with that if it comes
back. With `--forget DURATION`, it's forgotten once its folder has been gone for that long, after
any rise that's held has been logged. If the name comes back it's a new port, with a new `baseline`
and the same `--port` threshold. While the driver's whole folder is missing, its ports are gone too,
but a port whose files are only missing or garbled isn't. The time starts again whenever the folder
is seen, or the watcher can't look for it.

## Limits
### Reading a port
- A port is read when inotify reports a change. So its files have to be written or replaced as
  ordinary files are, and not through a memory mapping or a hard link elsewhere.
- Errors before a port's `baseline` are never logged, however long its files delay that.
- A port whose files are rewritten without a rest can hardly be read, since one is nearly always
  empty. Its deltas are late, and it may be `unreadable`.
- Errors count toward the rate from when they're logged. So those that built up while a port
  couldn't be read, or the watcher was stalled, can warn, however slowly they came.
- A wrap just before a port goes for good is never logged, since a fall isn't a wrap until the same
  generation is read again.
- A port that comes back with the same generation and a lower total has wrapped. So if it's plugged
  in again and starts from 0 with no reload, up to 2^32 errors are logged, unless it was forgotten.

### Around a reload
A reload that takes longer than the settling time may be logged as a wrap, or counted twice.

If a total rose within the settling time before the generation changed, and the new load's total is
lower, the rise was the old load's, and is logged before the `reload`. Otherwise it's taken as the
new load's, and adds nothing of its own. These errors can be missed:
- The old load's errors in its last settling time are missed if the new total is as high or higher.
  If `framing` goes from 0 to 4, and the driver is at once reloaded with 6, the log has 6 errors and
  not 10. The same goes for the last rise before the watcher was paused, or couldn't read the
  generation, if a reload came meanwhile.
- A wrap within the settling time before or after a reload looks like the reset. So does an earlier
  wrap, if the generation can't be read from then until the reload or a stop.
- The first errors of a load that lasts less than two settling times may be taken as the next
  load's. The first errors can also be missed if a load can't be read once it has settled, or its
  reload first shows after the watcher was told to stop.
- Errors between a load's last reading and the reload are in no file.

A new load's total is counted twice in two cases, where the files look as if the errors had happened
twice:
- The total is read before its generation is written, and the port's folder then goes away before
  that generation is read, and comes back with it after the settling time.
- The watcher is stalled from the middle of one reload to the middle of the next, and the second
  writes back the very total that was last read.

### The log, and stopping
- A dead log isn't noticed until there's a line to write that `LOG_LEVEL` keeps.
- A line is logged once it's in a pipe. It's lost if the reader ends without reading it, as Ctrl-C
  on a whole pipeline can make it do.
- A log that dies may end with part of a line, and a run that appends to it starts on that line.
- Without `--state`, a stop may lose the lines that a slow reader hasn't taken. With it, the reader
  is waited for until 3.5 seconds after the signal. From then on, the first line that finds no room
  is left to the next run, with all that follow it.
- A terminal or a TCP connection can take part of that line, and then has one more second for the
  rest. If it's too slow for that, as a terminal may be below five lines a second, the next run logs
  the line again.
- A stop counts as a kill if it overruns its time, which is 5 seconds and any waits for the settling
  time. A slow disk can cause that, or a slow terminal that the watcher may not open itself.
- A second signal, such as a second Ctrl-C, may end the watcher at once. That counts as a kill too,
  and growth that was still held isn't logged by that run.

### With `--state`
- After any end but a stop by signal, the next run may repeat the last second of lines that were
  written. That includes a `baseline`, which starts afresh, and a `forgotten`, whose port is resumed
  with its old totals. If saves were failing, it may repeat everything since the last save.
- A watcher that's killed, or ends while blocked on its log, counts as paused since its last save.
  That leaves out about a quarter of a second before the kill or the stall, so a reload between the
  runs can hide its last errors.
- If a port's threshold or the window has changed, its rate starts from 0.
- A `reload` may be logged before its totals have settled, at a stop or while the port can't be
  read. In the next `resumed` line, each total is then the errors that were logged as part of it, or
  0 if its file is lower by now than it was. If it only falls after that line, but within the
  settling time or before it can be read, its deltas count from 0 whatever the line said. If the log
  died there too, a later `resumed` line can be too high, as the open question in NOTES.md says.
- If the driver's generation starts again at each boot, its reset can look like a wrap. Keep FILE
  where a boot clears it, such as under /run.
- FILE belongs to one driver. With another's folder, ports of the same name are compared with the
  first one's totals, which can look like a wrap.
- The start only checks the right to write FILE and its folder. If FILE still can't be replaced, as
  when it's a mount point, or another user's file in /tmp, the first save gives `state not saved`.
- A change to FILE during a run isn't noticed. Another file that's moved to its name is overwritten,
  and damage stays until the next save.
- The watcher waits for each save to reach the disk, so a slow disk makes its lines late. A very
  high threshold with a long window makes the saves large, at some 6 bytes for each delta in it.

### With `--forget`
- The time counts from when this run first finds the folder gone, so a run that's shorter than
  DURATION forgets nothing. A name that's reused between two runs, or while the watcher is stalled,
  is compared with its old totals.
- A folder that comes and goes unseen doesn't start the time again. That can happen between two
  polls while the watch is lost, among lost events, or once the watcher has been told to stop.
- Errors that came while a forgotten port was away are never logged, so DURATION has to be longer
  than any outage. Its warning is never cleared either, except by `forgotten` itself.
- A watcher that's behind reads all its waiting events before it forgets a port, so it may be late.
- A `forgotten` line may wait for a slow reader. The port was forgotten at the line's `time`, and is
  a new one if it has come back since.
- If the log dies before `forgotten` is written, the port stays in the state file, and the next run
  counts the time afresh.

## What's proved
The proofs are about one port's readings within one run, and about the pieces of saving and
restoring. Below, growth is *passed on* to the log once it's no longer held.

**The formula** (src/counters.stet)
- The delta between two readings is never negative. It's the new total if the generation changed,
  the new total plus 2^32 minus the old one if the total fell, and otherwise the difference.
- By that formula, a counter's deltas add up to its true growth, with any wraps and reloads, apart
  from errors between a load's last reading and the reload. This assumes that it grows by less than
  2^32 between readings, that only a reload resets it, and that no reading catches a reload halfway.

**What a port's readings are taken to mean** (src/tracker.stet)
- Away from a reload, all growth and every wrap is either passed on or held, and none of it twice.
  A reading passes on all that has been held for a settling time, unless a reload is settling.
- A total that fell is called a wrap only once the same generation is read, a whole settling time
  later. A load's first totals are those that were read after it had settled.
- Once a whole reading has a new generation, there's one `reload` when that has settled, or at a
  stop, whether or not the port can still be read. Nothing else gives one.
- Once a new load has settled and is read, its deltas add up to its total. That counts those that
  are still held, and any that a failed reading or a stop had logged early. With `--settle 0s`, or
  if the total falls after a failed reading gave the `reload`, it's only proved that none of the
  total is lost or counted twice.
- Every rise that's read after the baseline is passed on or held, though one just before a reload
  may be taken as part of the new load's total.
- A failed reading discards no growth. Unless a reload is settling, it passes on every rise that's
  due, and every wrap too if the generation can still be read and is the same.
- A stop passes on every rise that's held, and calls nothing a wrap.

**No more errors are counted than happened** (src/audit.stet)
- Within a run, a counter's deltas never add up to more errors than have happened since the
  baseline. That covers failed readings, a stop, and any totals, wraps and order of writing. If the
  baseline catches a reload halfway, the new load's errors count from 0.
- This assumes that only a reload resets a total, so it doesn't cover a port that's plugged in again
  and starts from 0 with the same generation. It also assumes that generations go up, and that each
  reload ends within the settling time and before the next begins. It leaves out the two cases at
  the end of "Around a reload".

**Warnings** (src/monitor.stet, src/ledger.stet, src/alarm.stet)
- Each delta that's passed on is given to the log once. As soon as none is owed, those deltas count
  toward the port's rate, over all four counters, and nothing else does.
- A port is held to its own threshold, or else the common one. For a port from the state file,
  that's only tested.
- Each time that the watcher looks at a port with a working log, it counts the window's errors.
  It warns exactly when that count is over the threshold and wasn't at the last look, and gives an
  all-clear exactly when it has come back. This needs a clock that never runs backward, which is
  checked at run time.

**Reading the files** (src/driver.stet, src/ports.stet, src/monitor.stet)
- Each number of a reading comes from its own file, which held a decimal number and ended with a
  newline. The generation was the same before and after the four totals.
- Lost events mark every known port to be read. A port asks to be woken by the time that anything it
  holds comes due, or its rate falls back.

**Writing the log** (src/strict_log.stet, src/timed_stderr.stet)
- Each line that `LOG_LEVEL` keeps is written to standard error once, with its newline, until a
  write fails or a stop gives up on the reader. The log counts as dead exactly then, and nothing
  more is written. The watcher doesn't go on until a line is written whole or the log is dead. None
  of this covers a stop without `--state`.

**Carrying on** (src/ledger.stet, src/monitor_saving.stet, src/alarm.stet, src/state_file.stet)
- A `wrap`, `reload` or `delta` that's given to the log is owed exactly if the log had lost a line
  by the end of it. So is a warning, an all-clear, an `unreadable` or a `readable again`. While a
  port owes any of the first three, its rate doesn't move, and each of its errors is still to be
  counted once.
- If a port is saved and restored, it still owes the same lines, and has the same errors to count.
- Held growth that was saved is restored, apart from its times. Each saved error counts once in the
  restored rate, unless the threshold or the window has changed. That the save has all of the held
  growth, and the right errors and times, is only tested.
- A port is saved as warned exactly when its rate is over its threshold. Restoring its rate never
  gives a new warning.
- A new state file only gets its name after it has been locked, written and synced.

**Forgetting** (src/monitor.stet, src/forgetting.stet, src/ports.stet)
- A port's time away counts from the first reading that finds no folder, and ends at any reading
  that finds otherwise.
- A port is only `forgotten` once its time away has reached `--forget`, and one more look finds no
  folder. The rises that it holds are passed on first. That the event loop reads the right time for
  this, and has read of every visit by then, is only tested.
- Unless the log has died by then, the port is left just as one that has never been read.

## What's only tested
The tests in src/scenes/ run the program on a simulated machine, and the scripts in test/ run it on
real files, with up to 2,000 ports. `stet test --scripts` runs them all.

- **Missed errors and delays.** Only tests show that a reload misses just the errors that are listed
  above, and how soon growth is logged. src/tracker.tests draws reloads, wraps, failed readings and
  stops, and checks the deltas against what happened, from above and from below. It also checks that
  its driver meets the proof's assumptions.
- **The event loop.** Only tests show that it reads a port when it should, takes the last readings
  at a stop, follows a folder that's replaced and says `no ports yet`. The same goes for accepting a
  good file, for a bad one holding up no other port, and for the rest of each line in the log. The
  scripts include 96 busy ports, torn reloads and a real overflow of the event queue.
- **A dead or slow log.** Only tests show that a dead log ends the watcher with 3, that a slow one
  loses nothing, that neither keeps a signal from ending it, and how long a stop waits. They lose
  each kind of line in turn, and use real pipes, sockets, terminals and full files.
- **A restart as a whole.** Only tests show that it loses nothing, and repeats no more than is
  listed above. The same goes for the totals in `resumed`, the time between runs, when saves are
  made, and which state files are accepted. They stop, kill and cut the power at drawn times, make
  saves fail and start rival watchers.
- **When a port is forgotten.** Only tests show that it's neither early nor late, that the port
  leaves the state file, what counts as a missing folder, and that a visit between two readings
  starts the time again. They draw absences and restarts, and pause or block the watcher.
