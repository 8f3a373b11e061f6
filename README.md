# Serial Counter Watcher

Watches a serial driver's totals of breaks, framing errors, parity errors and overruns. It logs how
much each one grows, tells a driver reload from a 32-bit wrap, and warns when a port's rate of
errors goes over its threshold. It runs on Linux. It can only read the folder that it's given, and
write the file that `--state` names.

The driver's folder has a folder for each port, with the files `breaks`, `framing`, `parity`,
`overruns` and `generation`. Each holds a decimal number and a newline. A port is read when inotify
reports a change, so its files have to be written or replaced as ordinary files are, and not through
a memory mapping or a hard link elsewhere. The whole folder may be replaced too.

## Running it
Build it with `stet build`, which writes tmp/main. Then play the driver:

    mkdir -p tmp/driver/ttyS0
    for f in breaks framing overruns generation; do echo 0 > tmp/driver/ttyS0/$f; done
    echo 4294967290 > tmp/driver/ttyS0/parity
    tmp/main tmp/driver --port ttyS0=5 &
    sleep 1; echo 2 > tmp/driver/ttyS0/parity
    sleep 1; kill $!

The log goes to standard error, as JSON lines. Each also has a `time`, which is left out here.

    {"level":"info","msg":"baseline","port":"ttyS0","generation":0,"breaks":0,"framing":0,"parity":4294967290,"overruns":0}
    {"level":"info","msg":"wrap","port":"ttyS0","counter":"parity","from":4294967290,"to":2}
    {"level":"info","msg":"delta","port":"ttyS0","counter":"parity","delta":8,"total":2}
    {"level":"warn","msg":"over threshold","port":"ttyS0","window":"60s","threshold":5,"errors":8}

| Option | Default | Meaning |
|-|-|-|
| `--threshold N` | 10 | Warn when a port has more than N errors in the window |
| `--port NAME=N` | | Give one port a threshold of its own. It can be repeated |
| `--window DURATION` | 60s | The time over which errors are counted |
| `--settle DURATION` | 100ms | The longest that a reload takes to change a port's five files. Growth is held this long. A reload that takes longer may be logged as a wrap, or counted twice |
| `--state FILE` | | Remember in FILE what has been logged, and carry on from there at the next start |
| `--forget DURATION` | | Forget a port once its folder has been gone for this long, which has to be more than 0s |

Set `LOG_LEVEL=warn` for the warnings alone. The watcher runs until it gets a signal, and then ends
by that signal, even if its log has failed or its reader has stalled. Otherwise it exits with:

| Code | When |
|-|-|
| 1 | It can't watch the folder at the start, whether or not it can log that |
| 2 | An option is bad, whether or not it can log that |
| 3 | A line of the log couldn't be written whole, as when its reader has ended or its file can't grow. The watcher ends within a second, and the log may end with part of that line |
| 4 | It can't use the state file at the start, whether or not it can log that |

A reader that's only slow is waited for, and loses no line unless the watcher is stopped. A dead log
isn't noticed until there's a line to write, and a line that `LOG_LEVEL` leaves out doesn't count.
These limits hold with or without `--state`:
- **A line is logged once it's in a pipe.** It's lost if the reader ends without reading it, as
  Ctrl-C on a whole pipeline can make it do.
- **A second signal may end the watcher at once, and then counts as a kill.** A second Ctrl-C does,
  and growth that was still held isn't logged by that run.
- **If a log ends with part of a line,** a run that appends to it starts on that same line.
- **Errors before a port's `baseline` are never logged,** however long its files delay that.
- **A port whose files are rewritten without a rest can hardly be read,** since one is nearly always
  empty. Its deltas are late, and it may be `unreadable`.

| `msg` | When |
|-|-|
| `baseline` | A port's totals, a settling time after it's first read. Deltas count from here |
| `resumed` | At the start, for each port in the state file. It has the generation and totals that deltas count from |
| `delta` | A counter grew. A delta of 0 isn't logged |
| `wrap`, `reload` | A total fell in the same generation, or the generation changed. The deltas follow |
| `over threshold`, `back within threshold` | A port's rate crossed its threshold. There's one line for each crossing |
| `unreadable`, `readable again` | A port's files have been missing or garbled for a second, or are mended |
| `forgotten` | A port's folder has been gone for as long as `--forget` says |
| `events lost` | The system dropped events, so every port is read again |
| `watch lost`, `watching again` | The folder was replaced or can't be watched any more, or is watched again |
| `no ports yet` | The folder holds no port's folder at the start, as when it's a port's own. It's still watched |
| `no such port yet` | `--port` names a port that isn't there at the start, and isn't in the state file |
| `can't use state` | The state file can't be read, written or created, is in a folder that can't be written, is empty, damaged or something else, or another watcher is using it |
| `state not saved`, `state saved again` | Saves have begun to fail, and are tried each second, or one has worked |

## Carrying on after a restart
Without `--state`, every start takes new baselines. With it, the time between two runs counts as a
pause of one watcher. Errors that came meanwhile are logged and can warn, and so is any line that a
dead log didn't take. Earlier runs' errors count toward the rate until they're a window old by the
calendar clock, and a port that stands warned isn't warned of again. If a port's threshold or the
window has changed, its rate starts from 0.

FILE is created if it doesn't exist. Its folder has to exist, and be one that the watcher may write.
It's locked while the watcher runs, and replaced whole at most four times a second, when something
has changed. A port that's gone stays in it until it's forgotten. To start afresh, stop the watcher
and remove FILE.

After a stop by signal, with FILE working, nothing is repeated, even if the log's reader is slow or
has stalled. It's waited for until 3.5 seconds after the signal. From then on, the first line that
finds no room is left to the next run, with all that follow it. These are the limits:
- **A terminal or a TCP connection can take part of a line, and then has one more second for the
  rest.** If it's too slow for that, as a terminal may be below five lines a second, the log ends
  with that part, and the next run logs the line again.
- **After any other end, such as SIGKILL, the next run may repeat the last second of lines that
  were written.** That includes a `baseline`, which starts afresh, and a `forgotten`, whose port is
  resumed with its old totals.
- **A stop counts as a kill if it overruns its time,** which is 5 seconds and any waits for the
  settling time. A slow disk can cause that, or a slow terminal that the watcher may not open
  itself.
- **If saves were failing at the end, it may repeat everything since the last save.**
- **A `reload` may be logged before its totals have settled,** at a stop or while the port can't be
  read. In the next `resumed` line, each total is then the errors that were logged as part of it, or
  0 if its file is lower by now than it was. If it only falls after that line, but within the
  settling time or before it can be read, its deltas count from 0 whatever the line said.
- **The start only checks the right to write FILE and its folder.** If FILE still can't be replaced,
  as when it's a mount point, or another user's file in /tmp, the first save gives `state not
  saved`.
- **If the driver's generation starts again at each boot, its reset can look like a wrap.** Keep
  FILE where a boot clears it, such as under /run.
- **A watcher that's killed, or ends while blocked on its log, counts as paused since its last
  save.** That leaves out about a quarter of a second before the kill or the stall. So a reload
  between the runs can hide its last errors, as the next section says of any pause.
- **The watcher waits for each save to reach the disk,** so a slow disk makes its lines late. A very
  high threshold with a long window makes the saves large, at some 6 bytes for each delta in it.
- **FILE belongs to one driver.** With another's folder, ports of the same name are compared with
  the first one's totals, which can look like a wrap.
- **A change to FILE during a run isn't noticed.** Another file that's moved to its name is
  overwritten, and damage stays until the next save.

## Around a reload
A reload writes a port's five files in any order, so a total that changes may already be the new
load's. Growth is therefore logged a settling time after it's read, or within two around a reload.
A rise is still logged if the port goes away or can't be read, or the watcher is stopped.

One rule covers a total that rose within the settling time before the generation changed. If the new
load's total is lower, the rise was the old load's, and is logged before the `reload`. Otherwise
it's taken as the new load's, and adds nothing of its own. So these errors can be missed:
- **The old load's errors in its last settling time, if the new load's total for that counter is as
  high or higher.** If `framing` goes from 0 to 4, and the driver is at once reloaded with 6, the
  log has 6 errors and not 10. The same goes for the last rise before the watcher was paused, or
  couldn't read the generation, if a reload came meanwhile.
- **A wrap within the settling time before or after a reload,** since it looks like the reset. So
  does an earlier wrap, if the generation can't be read from then until the reload or a stop.
- **The first errors of a load that lasts less than two settling times,** since the next load may
  have written them. The same goes for a load that can't be read once it has settled, and for one
  whose reload first shows after the watcher was told to stop.
- **Errors between a load's last reading and the reload,** which are in no file.

A new load's total is counted twice in two cases, where the files look just as they would if the
errors had happened twice.
- The total is read before its generation is written, and the port's folder then goes away before
  that generation is read, and comes back with it after the settling time.
- The watcher is stalled from the middle of one reload to the middle of the next, and the second
  writes back the very total that was last read.

## When a port goes away
The files can't tell a wrap from a reset here either, which leaves two more limits.
- **A wrap just before a port goes for good is never logged,** since a fall isn't a wrap until the
  same generation is read again.
- **A port that comes back with the same generation and a lower total has wrapped.** So if it's
  plugged in again and starts from 0 with no reload, up to 2^32 errors are logged, unless it has
  been forgotten.

With `--forget DURATION`, a port whose folder has been gone for that long is `forgotten`, and leaves
the state file. Any rise that's still held is logged first. If the name comes back it's a new port,
with a new `baseline` and the same `--port` threshold. While the driver's whole folder is missing,
its ports are gone too, but a port whose files are only missing or garbled isn't. The time starts
again whenever the folder is seen, or the watcher can't look for it. A watcher that's behind reads
all its waiting events before it forgets a port, so it may be late. These are the limits:
- **Time before the run doesn't count.** It counts from when this run first finds the folder gone,
  so a run that's shorter than DURATION forgets nothing. A name that's reused between two runs is
  compared with its old totals, and so is one that's reused while the watcher is stalled.
- **A folder that comes and goes unseen doesn't start the time again.** That can happen between two
  polls while the watch is lost, among lost events, or once the watcher has been told to stop.
- **Errors that came while a forgotten port was away are never logged,** so DURATION has to be
  longer than any outage. Its warning is never cleared either, except by `forgotten` itself.
- **A `forgotten` line may wait for a slow reader.** The port was forgotten at the line's `time`,
  and is a new one if it has come back since.
- **If the log dies before `forgotten` is written, the port stays in the state file,** and the next
  run counts the time afresh.

## What's proved
The proofs are about one port's readings within one run, and about the pieces of saving and
restoring. The event loop that joins them up, and a restart as a whole, are only tested. Growth is
*held* while a reload could still explain it, and then *passed on* to the log.

**The formula** (src/counters.stet)
- The delta between two readings is never negative. It's the new total if the generation changed,
  the new total plus 2^32 minus the old one if the total fell, and otherwise the difference.
- By that formula, a counter's deltas add up to its true growth, with any wraps and reloads, apart
  from errors between a load's last reading and the reload. This assumes that it grows by less than
  2^32 between readings, that only a reload resets it, and that no reading catches a reload halfway.

**What a port's readings are taken to mean** (src/tracker.stet)
- Away from a reload, all growth and every wrap is either passed on or held, and none of it twice.
  A reading passes on all that has been held for a settling time, unless a reload is settling.
- A total that fell is called a wrap only once the same generation is read, a whole settling time
  later. A load's first totals are those that were read after it had settled.
- Once a whole reading has a new generation, there's one `reload` when that has settled, or at a
  stop, whether or not the port can still be read. Nothing else gives one.
- Once a new load has settled and is read, its deltas add up to its total. That counts those that
  are still held, and any that a failed reading or a stop had logged early. With `--settle 0s`, or
  if the total falls after a failed reading gave the `reload`, it's only proved that none of the
  total is lost or counted twice.
- Every rise that's read after the baseline is passed on or held. But one just before a reload may
  be taken as part of the new load's total, so errors can be missed, as "Around a reload" says.
- A failed reading discards no growth. Unless a reload is settling, it passes on every rise that's
  due, and every wrap too if the generation can still be read and is the same.
- A stop passes on every rise that's held, and calls nothing a wrap.

**No more errors are counted than happened** (src/audit.stet)
- Within a run, a counter's deltas never add up to more errors than have happened since the
  baseline. That covers failed readings, a stop, and any totals, wraps and order of writing. If the
  baseline catches a reload halfway, the new load's errors count from 0.
- This assumes that only a reload resets a total, so **it doesn't cover a port that's plugged in
  again and starts from 0 with the same generation.** It also assumes that generations go up, and
  that each reload ends within the settling time and before the next begins. And it leaves out the
  two cases at the end of "Around a reload", in which a total is counted twice.

**Warnings** (src/monitor.stet, src/alarm.stet)
- Each delta that's passed on is given to the log once. As soon as none is owed, those deltas count
  toward the port's rate, over all four counters, and nothing else does.
- A port is held to its own threshold, or else the common one. For a port from the state file,
  that's only tested.
- Each time that the watcher looks at a port with a working log, it counts the window's errors.
  It warns exactly when that count is over the threshold and wasn't at the last look, and gives an
  all-clear exactly when it has come back. Errors count from when they're logged, so those that
  built up during an outage can warn, however slowly they came.

**Reading the files** (src/driver.stet)
- Each number of a reading comes from its own file, which held a decimal number and ended with a
  newline. The generation was the same before and after the four totals.

**Writing the log** (src/strict_log.stet, src/timed_stderr.stet), except in a stop without `--state`
- Each line that `LOG_LEVEL` keeps is written to standard error once, with its newline, until a
  write fails or a stop gives up on the reader. The log counts as dead exactly then, and nothing
  more is written. The watcher doesn't go on until a line is written whole or the log is dead. That
  a dead log ends the watcher, and how long a stop waits, are only tested.

**Carrying on** (src/monitor.stet, src/monitor_saving.stet, src/alarm.stet, src/state_file.stet)
- A `wrap`, `reload` or `delta` is *owed* to the next run exactly if the log had lost a line once
  it was given that one. So is a warning, an all-clear, an `unreadable` or a `readable again`. While
  a port owes any of the first three, its rate doesn't move, and each of its errors is still to be
  counted once.
- If a port is saved and restored, it still owes the same lines, and has the same errors to count.
- Held growth that was saved is restored, apart from its times. Each saved error counts once in the
  restored rate, unless the threshold or the window has changed. That the save has all of the held
  growth, and the right errors and times, is only tested.
- A port is saved as warned exactly when its rate is over its threshold. Restoring its rate never
  gives a new warning.
- A new state file only gets its name after it has been locked, written and synced.

**Forgetting** (src/monitor.stet, src/watcher.stet)
- A port's time away counts from the first reading that finds no folder, and ends at any reading
  that finds otherwise.
- A port is only `forgotten` once its time away has reached `--forget`, and one more look finds no
  folder. The rises that it holds are passed on first. That the event loop reads the right time for
  this, and has read of every visit by then, is only tested.
- Unless the log has died by then, the port is left just as one that has never been read.

## What's only tested
That a reload misses only the errors that are listed above, and how soon growth is logged.
src/tracker.tests draws reloads in any order, with totals near 0 and near a wrap, mixes in failed
readings and stops, and checks what's reported against what happened, from above and from below.
It also checks that its driver meets the assumptions of the proof.

Also the event loop: `no ports yet`, waking on changes, timers and signals, following a folder
that's replaced, and the last readings at a stop. It's proved that lost events mark every known port
to be read, and that a port asks to be woken by the time anything that it holds comes due or its
rate falls back, but only tested that the loop then reads it. So are that a good file is accepted,
that a bad one holds up no other port, and the rest of each line in the log.
src/main.tests runs the program on a simulated machine. The scripts in test/ run it on real files,
with 96 busy ports, torn reloads, wraps after a reload and a real overflow of the event queue.

That a dead log ends the watcher with 3, that a slow one loses nothing, and that neither keeps a
signal from ending it. src/main.tests loses each kind of line in turn, and test/broken_log.py uses
real pipes, a full device and a file that can't grow.

That a restart as a whole loses nothing and repeats no more than is listed above, since the proofs
cover one run, and the pieces of saving and restoring. So are the totals in `resumed`, the time
between runs, when saves are made, and which state files are accepted or refused. Every reading in
src/tracker.tests is also given to a tracker that has just been saved and restored, and has to find
the same. src/main.tests stops, kills and cuts the power at drawn times, and loses each kind of line
in turn. test/restart.py uses real logs, failing saves, rival watchers and 2,000 ports, and
test/slow_log.py stops the watcher while a pipe, a socket or a terminal is read slowly.

That the event loop forgets a port neither early nor late, and that it leaves the state file. So are
what counts as a missing folder, and that the time starts again when a folder comes and goes between
two readings. src/main.tests draws absences and restarts, and loses each of a port's last lines in
turn. test/forget.py uses real folders, a paused watcher, a blocked log, a backlog of events and
2,000 ports.

That the clock never runs backward is checked at run time.
