# Notes

## Open questions
**Should a `resumed` total that's too high be mended?** Say that a `reload` is logged before its
totals have settled, the log dies on the delta of 5 that follows, and the total falls to 3 between
runs. The next run rightly logs 5 for the old load and 3 for the new. But the run after that has 8
in its `resumed` line, and not 3. No delta or warning is wrong. This was found in a tidying that was
to change no answer, so it stays. To mend it, have `Monitor.log_owed` always pass true for
`was_unsettled`, and delete `was_read_to_resume`.

## Rules that must always hold
Their only exceptions are the limits in README.md.

1. A reported delta is never negative.
2. Away from a reload, and over a run without lost events, a counter's deltas add up to its growth.
   A wrap counts as the new total plus 2^32 minus the old one.
3. After a reload the deltas add up to the new total, less any of it that had to be logged first.
   A reload is never taken for a wrap, even if the watcher looks while it's halfway through.
4. No error is counted twice, in the log or in the rate. That holds wherever in a reload the watcher
   looks, in whatever order the reload writes its files, and whatever the new totals are. With the
   state file working it holds across stops by signal too, even if the log's reader is slow.
5. A port is warned of when its rate of errors goes over its threshold, and never when it hasn't. So
   a reload never causes a warning for errors that didn't happen.
6. Growth is logged a settling time after it's read, or within two around a reload, however busy
   the port is. It's logged, and can warn, even if the port then goes away or becomes unreadable,
   or the watcher is stopped.
7. A missing, half-written or garbled file is never taken for a total, and never stops the other
   ports from being watched.
8. After lost events, every port is read again.
9. Until the watcher is told to stop, it never carries on past a lost line. The first that can't be
   written whole ends it within a second, with 3, which means nothing else.
10. A log that's slow or dead never keeps a signal from ending the watcher.
11. However the watcher ends, the state file is whole, and the next run accepts it. It never counts
    as logged a line that wasn't written whole, so no way of ending loses a delta or a warning that
    a paused watcher would have given.
12. However far behind the watcher is, a port is never forgotten while its folder is there, or
    before it has been gone for the time that `--forget` gives.
13. Once a port is forgotten, no delta counts from its old totals.
14. A watcher that has nothing to watch, or nowhere to save, says so at the start.

## Other rules
Around a reload, where the owner decided the first three:
- A rise is compared with the lowest total that's read of the new load. So it's the old load's once
  the total falls below it.
- If a rise had to be logged before its reload could be read, only the rest of the new total
  follows, unless the port still had the old generation a settling time after the rise.
- A rise is the old load's if the port's folder was gone a settling time after it.
- A total that falls before a new generation has settled counts from 0.
- Reloads that come within a settling time of each other are logged as one `reload`.
- A `reload` that's logged while the port can't be read comes with what its totals were seen to rise
  by. A reload that comes while a port is unreadable is logged only once it's mended.
- A `baseline` waits until two readings, a settling time apart, have the same generation.

Reading and logging:
- Rises of one counter that come due together are logged as one delta. Growth that was read after a
  wrap may be logged before it.
- A port is read as a whole, so one bad file holds up its other counters until it's mended. It's
  tried again every second, and gets one `unreadable` for as long as that lasts, even across runs.
- Hidden names and plain files in the driver's folder are ignored. No link below it is followed.
- `no ports yet` is a warning. It follows any `resumed` and owed lines, whatever the state file
  holds, and comes before `no such port yet`. A folder with no files counts as a port's, and a link
  doesn't.
- If the folder's path comes to lead to another folder, as when a link is repointed, the watch is
  lost within a second. While it's lost, the ports are polled four times a second.
- If a port's rate falls back and goes over again before the watcher next looks at it, the first
  warning stands for both.

Ending:
- At SIGINT, SIGTERM or SIGHUP every port is read a last time. The watcher then waits a settling
  time, at most twice, while a wrap or a new generation is held.
- When the log dies, the ports aren't read a last time. Nor are they if a stop loses a line that was
  already waiting at the signal.
- Without `--state`, a stop waits about 5 seconds for a slow or stalled reader.

With `--state FILE`:
- A port is in FILE once its `baseline` is written. A line that `LOG_LEVEL` leaves out counts as
  written.
- All the `resumed` lines come first, and then any lines that the last run still owed. If only some
  of one reading's lines were written, all of its errors count toward the rate from its last line.
- A port whose `reload` was logged before its totals had settled is read just before its `resumed`
  line. What that reading finds is logged along with its owed lines.
- An owed warning is logged as it was, with its own window, threshold and errors, however late.
- Errors that the calendar dates in the future count as if they were logged at the start.
- A port that stood warned, and whose threshold or window has changed, first gets `back within
  threshold` with the new ones.
- What the last run held is due when it was, but no later than this run's settling time.
- The start counts as a change to be saved, and so does a step of the calendar clock. A stop saves
  at once, however recent the last save.
- FILE is refused if its name, or its link's target, ends with a slash, and under any other name for
  it while it's in use. If it's a link, the file that it leads to is saved.
- If FILE is removed while the watcher runs, the next save creates it again. That save fails if
  another watcher has taken the name.
- FILE is checked before the driver's folder, so if both are bad the exit code is 4. A run that
  exits with 1, 2 or 4 leaves an existing FILE as it was.

With `--forget DURATION`:
- A port is gone if a plain file has its name, but not if a link has.
- A port's time away starts again when the watcher reads that its folder arrived, however briefly.
  If a watch ends with events that may never be read, every port's time starts again.
- A `reload` that's still held is logged before `forgotten`, as at a stop.
- With a DURATION under a second, a port may be forgotten before it's `unreadable`.
- A port that never had a `baseline` gets `forgotten` too.
