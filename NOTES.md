# Notes

## Open questions
- **How are the driver's files laid out?** SPEC.md doesn't say. We assume a folder for each port,
  with the files `breaks`, `framing`, `parity`, `overruns` and `generation`, each holding one
  decimal number. So each port has its own copy of the generation.
- **In what order does a reload change those five files?** They can't all change at once, and half
  of a reload looks just like a wrap. We assume any order, finished within a short time.
- **Do breaks count as errors?** We add all four counters into a port's rate.
- **What is a rate measured over?** We count the errors in a sliding window of time.

## Rules that must always hold
1. A reported delta is never negative.
2. A counter that wraps is reported as its true growth: the new total plus 2^32 minus the old one.
3. After a reload the delta is the new total. A reload is never taken for a wrap, even if the
   watcher looks while the driver is halfway through it.
4. Over a run without lost events, a counter's deltas add up to its growth: no error is counted
   twice or left out.
5. I'm warned when a port's rate of errors goes over its threshold, and never when it hasn't.
6. A missing, half-written or garbled file is never taken for a total, and never stops the other
   ports from being watched.
7. After lost events, every port is read again.

## Other rules
- A wrap, a reload and a port's first reading are believed only when the port is read again, a
  settling time later, and has the same generation. Other growth is logged at once.
- So what a port does within the settling time before a reload may go unreported: a wrap and the
  growth after it, or the whole of a load that short.
- A port is read as a whole, so one bad file holds up its other counters until it's mended. It's
  tried again every second, and `unreadable` is logged once, if the failure lasts a second.
- A port that goes away keeps its last reading, and is compared with that if it comes back.
- Hidden names and plain files in the driver's folder are ignored. No link below it is followed.
- A folder that can't be watched at the start is an error. If the watch is lost later, as when the
  folder is removed, the ports are polled four times a second until it can be watched again.
- An error counts toward the rate from when its delta is logged. So errors that built up while a
  port couldn't be read count as if they came at once.
- At SIGINT, SIGTERM or SIGHUP every port is read a last time, and then the program ends by that
  signal. Nothing is saved, so the next run starts from new baselines.
