# Notes

## Open questions
- **Which of the new load's totals is a rise compared with?** A busy load has several before it
  settles. We use the lowest that's read, so a rise is the old load's once the total falls below it.
- **What's the delta if a rise had to be logged before its reload could be read?** That happens when
  the port is unreadable as the rise comes due, or the watcher is stopping. The whole new total
  would count the rise twice, so we log only the rest of it. But if the port still had the old
  generation a settling time after the rise, then the rise was the old load's, and we log it all.
- **Is a rise the old load's, if the port's folder was gone a settling time after it?** We take it
  so. That breaks rule 4 if the rise was a reload's, and the folder went away before the new
  generation was read, and comes back with it. To doubt it would lose the last errors of any port
  that's unplugged, and comes back with a new load whose total is as high.
- **May a total that reads the same twice be taken as unchanged?** We take it so. That's wrong only
  if the watcher is stalled from the middle of one reload to the middle of the next, and the second
  writes back the very total that was last read. That total is then counted for both loads. To doubt
  it would lose the errors of any short load that began with the same total as the last.
- **When did the errors happen that built up while a port couldn't be read?** We count them as if
  they came at once, and so too after the watcher was stalled. That breaks rule 6 if they came
  slowly. To spread them over the outage would hide a burst, just when a line is failing.
- **Has a total wrapped, if it fell and the port's folder was then gone?** We don't say so until
  the same generation is read again. That breaks rule 7 if it never is. To believe it would log
  about 2^32 errors for a reload that resets a total and then removes the folder.
- **Has a total wrapped, if its port comes back with the same generation and a lower total?** The
  spec's formula says so, and we follow it. So if a port that's plugged in again starts from 0 with
  no reload, about 2^32 errors are logged. To count from 0 would lose a real wrap while it was away.

## Rules that must always hold
1. A reported delta is never negative.
2. A counter that wraps is reported as its true growth: the new total plus 2^32 minus the old one.
3. After a reload the deltas add up to the new total, less any of it that had to be logged first.
   A reload is never taken for a wrap, even if the watcher looks while it's halfway through.
4. No error is counted twice, wherever in a reload the watcher looks, in whatever order the reload
   writes its five files, and whether a new total is below, equal to or above the old one.
5. Away from a reload, and over a run without lost events, a counter's deltas add up to its growth.
6. I'm warned when a port's rate of errors goes over its threshold, and never when it hasn't. So a
   reload never causes a warning for errors that didn't happen.
7. Growth is logged a settling time after it's read, or within two around a reload, however busy
   the port is. It's logged, and can warn, even if the port then goes away or becomes unreadable,
   or the watcher is stopped.
8. A missing, half-written or garbled file is never taken for a total, and never stops the other
   ports from being watched.
9. After lost events, every port is read again.

## Other rules
- A port's rate is the sum of all four counters, breaks included, in a sliding window of time.
- A port's first reading is believed only when the port is read again, a settling time later, and
  has the same generation. That later reading is the baseline.
- A wrap is believed only when the same generation is read a settling time later, even if the totals
  can't be. Until then it isn't logged, even at a stop, since half of a reload looks the same.
  Growth that was read after it may be logged first.
- A total that falls before a new generation has settled is taken as reset, and counts from 0.
- Rises of one counter that come due together are logged as one delta.
- Reloads that come within a settling time of each other are logged as one `reload`.
- If a port can't be read after a whole reading had a new generation, the `reload` is still logged,
  with what its totals were seen to rise by, counting from 0 where they fell. A reload that comes
  while a port is unreadable is logged only once it's mended.
- A port is read as a whole, so one bad file holds up its other counters until it's mended. It's
  tried again every second, and `unreadable` is logged once, if the failure lasts a second.
- A port that goes away keeps its last reading, and is compared with that if it comes back.
- Hidden names and plain files in the driver's folder are ignored. No link below it is followed.
- A folder that can't be watched at the start is an error. If the watch is lost later, as when the
  folder is removed, the ports are polled four times a second until it can be watched again.
- The watcher follows the path that it's given. If that comes to lead to another folder, as when a
  link is repointed, the watch is lost within a second, and the new folder is watched.
- An error counts toward the rate from when its delta is logged. If the rate falls back and goes
  over again before the watcher next looks at the port, the first warning stands for both.
- At SIGINT, SIGTERM or SIGHUP every port is read a last time, and then the program ends by that
  signal. It first waits a settling time, at most twice, while a wrap or a new generation is held.
  A reload that first shows after the signal may be logged with only what its totals rose by.
  Nothing is saved, so the next run starts from new baselines.
