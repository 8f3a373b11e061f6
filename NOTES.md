# Notes

## Open questions
None.

## Rules that must always hold
1. A reported delta is never negative.
2. A counter that wraps is reported as its true growth: the new total plus 2^32 minus the old one.
3. After a reload the deltas add up to the new total, less any of it that had to be logged first.
   A reload is never taken for a wrap, even if the watcher looks while it's halfway through.
4. No error is counted twice, wherever in a reload the watcher looks, in whatever order the reload
   writes its five files, and whether a new total is below, equal to or above the old one.
   The exceptions are answers 3 and 4, below, and three repeats with `--state`. After any end but a
   stop by signal, the next run may repeat the last second of lines that were written. If saves
   were failing at the end, it may repeat everything since the last save. And it repeats a line
   that was only written in part.
5. Away from a reload, and over a run without lost events, a counter's deltas add up to its growth.
6. I'm warned when a port's rate of errors goes over its threshold, and never when it hasn't. So a
   reload never causes a warning for errors that didn't happen. The exception is answer 5.
7. Growth is logged a settling time after it's read, or within two around a reload, however busy
   the port is. It's logged, and can warn, even if the port then goes away or becomes unreadable,
   or the watcher is stopped. The exceptions are answer 6, and a second signal, which is a kill.
8. A missing, half-written or garbled file is never taken for a total, and never stops the other
   ports from being watched.
9. After lost events, every port is read again.
10. While the watcher runs, and hasn't been told to stop, no line of its log has been lost. The
    first that can't be written whole ends it within a second, with 3, which means nothing else.
11. A log that's slow or dead never keeps a signal from ending it.
12. The state file never counts as logged a line that wasn't written whole, so no way of ending
    loses a delta or a warning that a paused watcher would have given. A watcher that's killed, or
    ends while blocked on its log, counts as paused since its last save.
13. Across stops by signal, with the state file working, each error is logged once, and counts once
    in the rate, even if the log's reader is slow. The exceptions are README.md's limits.
14. However the watcher ends, the state file is whole, and the next run accepts it.
15. However far behind the watcher is, a port is never forgotten while its folder is there, or
    before it has been gone for the time that `--forget` gives, apart from README.md's unseen
    visits.
16. Once a port is forgotten, no delta counts from its old totals, unless the run ends in a way that
    lets the next one repeat the `forgotten` line.
17. A watcher that has nothing to watch, or nowhere to save, says so at the start.

## Other rules
The owner gave these seven answers for cases that the files can't tell apart.
1. A rise is compared with the lowest total that's read of the new load. So it's the old load's once
   the total falls below it.
2. If a rise had to be logged before its reload could be read, only the rest of the new total
   follows, unless the port still had the old generation a settling time after the rise.
3. A rise is the old load's if the port's folder was gone a settling time after it. If it was really
   a reload's, and the folder comes back with the new generation, it's counted twice.
4. A total that reads the same twice is unchanged. If the watcher is stalled from the middle of one
   reload to the middle of the next, which writes back that very total, it counts for both loads.
5. Errors that built up while a port couldn't be read, or the watcher was stalled, count as if they
   came when they're logged. So they can warn, however slowly they came.
6. A fall isn't a wrap until the same generation is read again, so it's never logged if the port
   goes for good.
7. A port that comes back with the same generation and a lower total has wrapped, as SPEC.md says,
   unless it has been forgotten.

The rest:
- A port's rate is the sum of all four counters, breaks included, in a sliding window of time.
- A port's first reading is believed only when the port is read again, a settling time later, and
  has the same generation. That later reading is the baseline.
- A wrap is believed only when the same generation is read a settling time later, even if the totals
  can't be. Until then it isn't logged, even at a stop, since half of a reload looks the same.
  Growth that was read after it may be logged first.
- A total that falls before a new generation has settled is taken as reset, and counts from 0.
- Rises of one counter that come due together are logged as one delta.
- Reloads that come within a settling time of each other are logged as one `reload`.
- If a port can't be read after a whole reading had a new generation, the `reload` is still logged,
  with what its totals were seen to rise by, counting from 0 where they fell. A reload that comes
  while a port is unreadable is logged only once it's mended.
- A port is read as a whole, so one bad file holds up its other counters until it's mended. It's
  tried again every second, and `unreadable` is logged once, if the failure lasts a second.
- A port that goes away keeps its last reading until it's forgotten, and is compared with that if it
  comes back.
- Hidden names and plain files in the driver's folder are ignored. No link below it is followed.
- `no ports yet` is a warning. It follows any `resumed` and owed lines, whatever the state file
  holds, and comes before `no such port yet`. A folder with no files counts as a port's, and a link
  doesn't.
- A folder that can't be watched at the start is an error. If the watch is lost later, as when the
  folder is removed, the ports are polled four times a second until it can be watched again.
- The watcher follows the path that it's given. If that comes to lead to another folder, as when a
  link is repointed, the watch is lost within a second, and the new folder is watched.
- An error counts toward the rate from when its delta is logged. If the rate falls back and goes
  over again before the watcher next looks at the port, the first warning stands for both.
- At SIGINT, SIGTERM or SIGHUP every port is read a last time, and then the program ends by that
  signal. It first waits a settling time, at most twice, while a wrap or a new generation is held.
  A reload that first shows after the signal may be logged with only what its totals rose by.
  Without `--state` nothing is saved, so the next run starts from new baselines.
- After a signal, without `--state`, a slow or stalled reader is waited for about 5 seconds, and
  lines may then be lost.
- When the log dies, the ports aren't read a last time, and no later line is tried.

With `--state FILE`:
- The time between runs is a pause of one watcher. So a port that was logged as `unreadable` isn't
  logged so again while it stays that way, and gets `readable again` once it's mended.
- A port is in FILE once its `baseline` is written. A line that `LOG_LEVEL` leaves out is written.
- All the `resumed` lines come first, and then any lines that the last run still owed. If only some
  of one reading's `wrap`, `reload` and `delta` lines were written, just the rest are owed. All of
  that reading's errors then count toward the rate from when its last line is logged.
- A port whose `reload` was logged before its totals had settled is read just before its `resumed`
  line. What that reading finds is logged along with its owed lines.
- An owed warning is logged as it was, with its own window, threshold and errors, however late.
- Errors from earlier runs count toward the rate until they're a window old, by the calendar clock.
  Those dated in the future count as if logged at the start.
- If a port's threshold or the window has changed, its rate starts from 0. If it stood warned, it
  first gets `back within threshold`, which has the new window and threshold.
- What the last run held is due when it was, but no later than this run's settling time.
- FILE is saved at most four times a second, apart from a stop, and only after a change. The start
  counts as one, and so does a step of the calendar clock.
- FILE is refused if its name, or its link's target, ends with a slash. A new FILE is refused if
  there's no room to create it.
- FILE itself is locked, so it's refused if it can't be written, and under any other name for it
  while it's in use. If it's a link, the file that it leads to is saved.
- If FILE is removed while the watcher runs, the next save creates it again. That save fails if
  another watcher has taken the name.
- FILE is checked before the driver's folder, so if both are bad the exit code is 4. A run that
  exits with 1, 2 or 4 leaves an existing FILE as it was.
- A port in FILE never gets `no such port yet`. If it's gone, it's `unreadable`.
- A save that fails is warned of once, and tried again each second.
- At a stop, no line is tried after one that's lost, since the next run logs them. If it's a line
  that was already waiting at the signal, the ports aren't read a last time.

With `--forget DURATION`:
- A port whose folder has been gone for DURATION gets `forgotten` once, and leaves FILE. If its name
  comes back it's a new port, with a `baseline`, a rate of 0 and the same `--port` threshold.
- The time counts from when this run first finds the folder gone. It starts again if the folder is
  seen, if the watch reports that it arrived, however briefly, or if the watcher can't tell whether
  it's there, as when access is denied or a link has its name.
- A watcher that's behind counts from when it reads of an arrival. If a watch ends, as at a stop,
  with events that may never be read, every port's time starts again.
- A port is gone if the driver's folder is missing, or a plain file has its name. It isn't gone if
  only its files are missing or garbled.
- Rises and a `reload` that are still held are logged before `forgotten`, as at a stop, and can
  warn. A fall that's held is dropped, by answer 6.
- A port that stands warned gets no `back within threshold` once it's forgotten. With a DURATION
  under a second, it may be forgotten before it's `unreadable`.
- A port that never had a `baseline` gets `forgotten` too.
- If the log dies before `forgotten` is written, the port isn't forgotten, and the line isn't owed.
  The next run resumes the port, and counts the time afresh.
