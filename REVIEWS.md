# Reviews

Bugs 1 to 3 below have since been fixed, and so have gap 15 and the folder with no ports in gap 11.
The owner has said that the other gaps stay as built, and README.md gives them as limits.

## 2027-01-07, of c8762bd
I found two bugs, of which the second is small, and none in `--forget`.

I ran the built program on real files, and tried:
- About 430 stops by signal at random times, with `--state` and eight busy ports that wrapped, were
  reloaded in any order, went away or were garbled. With a file as the log, every counter's deltas
  added up exactly, and warnings and all-clears took turns.
- Odd port names, such as ones that aren't UTF-8, and links, pipes and nested folders among the
  ports. Folders that were swapped, removed and put back, or replaced by a file or through a link.
- A state file inside the driver's folder, behind a link, or whose folder went away. Kills around a
  save, very long durations, two signals in a row, and 430,000 lines in a minute from 48 ports.
- A file, a pipe, a socket, a terminal and a closed descriptor as the log, and slow readers.

### Bug 1: with a slow reader, a stop by signal makes the next run count errors twice
Here the reader never stalls or closes. It takes about 20 lines a second. In bash, in an empty
folder, with W as the built program:

    for p in $(seq 200); do
      mkdir -p d/p$p
      for f in breaks framing parity overruns generation; do echo 0 > d/p$p/$f; done
    done
    timeout 1 $W d --state s 2>/dev/null
    mkfifo pipe
    while read -r l; do echo "$l"; sleep 0.05; done <pipe >log1 &
    $W d --state s 2>pipe & w=$!
    sleep 1; for f in d/*/{breaks,framing,parity,overruns}; do echo 5 > $f; done
    sleep 1; kill $w; wait
    timeout 2 $W d --state s 2>log2
    cat log1 log2 | grep -c '"msg":"delta"'
    cat log1 log2 | grep -c 'over threshold'

**Right:** 800 deltas of 5, and 200 warnings. README.md says "After a stop by signal, with the log
and FILE working, nothing is repeated", and so do rules 4 and 13 in NOTES.md. Only a dead or stalled
log is let off, and the owner has said that a reader that's only slow is no failure. What doesn't
fit into the stop may be left for the next run, but not logged by both.

**Seen:** 822 deltas, and 210 or 211 warnings, in three runs of three. The watcher ends by SIGTERM
after about 5 seconds. The next run logs again some lines that the reader already had, so those
counters add up to 10 and not 5, and nothing in the log says so. It also happened:
- With 48 ports, and a terminal as the log that's read at 10 lines a second. There 125 of the 192
  counters were doubled, and there were 79 warnings for 48.
- With 24, 48 or 96 ports whose totals rise each second, and a pipe that's read at 10 to 50 lines a
  second, in six runs of six.
- With a much faster reader, at up to 500 lines a second, and `--settle 6s`, if each of 200 ports'
  `parity` wraps a second before the stop. The log broke off at about 515 of 1,200 lines, with no
  wait for the reader. In two runs of five the next run repeated two or three deltas, once with a
  wrap's, so a counter that grew by 4294967261 added up to 8589934522.

### Bug 2: a `--state` that ends in a slash is accepted, and nothing is ever saved
**Input:** `--state sd/`, when there's no `sd`, as from someone who takes the option for a folder.

**Right:** `can't use state` and exit code 4 at the start, as README.md says of a state file that
can't be used, and as happens if `sd` is a folder. Or else the state is really kept.

**Seen:** It creates a plain file `sd` and runs. Every save fails, with one `state not saved` that
says `"sd/": it already exists`. Run again, the same command exits with 4, with that reason.

### For the owner to decide
I saw each of these. README.md or NOTES.md gives them as limits or rules, except where it says not.
In all of them, the port starts with `parity` 40 unless another total is given.

1. **The false warning of 4294967256 errors can still come with `--forget`.** It came when the name
   was reused within DURATION, while the watcher was paused, and between two runs, even though the
   first run had found the folder gone. Should a port that was found gone, and comes back lower with
   the same generation, count as reset and not as wrapped?
2. **The same false warning comes** if the totals start from 0 between runs with the same
   generation, as after a boot, or if a reload takes 150ms under the default `--settle`. It also
   comes if FILE is used with another driver's folder that has the same port names, which neither
   page mentions. Should that be refused?
3. **A watcher that's restarted more often than DURATION never forgets a port,** as with
   `--forget 24h` and a nightly restart. Should the time away be saved?
4. **An outage of the driver's whole folder that lasts DURATION drops the errors that came in it.**
   The folder was moved away for three seconds under `--forget 2s`, and came back with `parity` 500.
   There was a new `baseline`, and no delta or warning. The ticket asks for this, so DURATION has to
   be longer than any outage.
5. **A reload between two runs can hide errors and their warning.** `framing` rose from 0 to 50 just
   before a stop, and the driver was then reloaded with 52. The log has 52 errors and not 102.
6. **A kill just after a port's `baseline` loses the errors up to the next start.** `parity` became
   500 between the runs, and the second took that as a new baseline.
7. **A wrap just before a port goes for good is dropped.** From 4294967290 to 20 is 26 errors, and
   the log has only `unreadable` and `forgotten`.
8. **A port that goes away in the middle of a reload can warn falsely.** From 0, a new total of 6
   was logged twice, and warned of 12 errors.
9. **Lowering a threshold at a restart forgets the window's errors.** There were 9 errors, a restart
   with `--threshold 5` and at once 4 more, and no warning.
10. **A forgotten port's warning is never cleared,** so whatever pairs `over threshold` with
    `back within threshold` has to take `forgotten` as an all-clear too.
11. **Two mistakes give silence.** A total that's written through a memory mapping wasn't logged
    until the stop. And if FOLDER has no ports, as when it's one port's own folder, nothing at all
    is logged, which neither page mentions. Should there be a slow poll, or a warning?
12. **A second Ctrl-C, 200ms or more after the first, ends the watcher at once,** which neither page
    mentions. With `--settle 1s` and a wrap held, a rise of 20 and its warning were never logged.
    That's the signal library's way, but rule 7 in NOTES.md has no exception for it.

## 2027-01-07, a second review, of 1bf1dc9
I found one more bug, in `--forget`. The code hasn't changed since the review above, so its two bugs
are still open. The numbers here go on from its own.

I ran the built program on real files, and tried what that review didn't:
- Denied access to the driver's folder, a port, the state file and its folder, at the start and
  later. For this I ran without root's right to override permissions.
- About 130 runs in which a real system call was made to fail, in watching, listing, opening,
  locking, saving or logging. No error after a port's baseline was lost or repeated.
- Drivers that write in place, truncate or rename as fast as they can, on ext4 and tmpfs, with up to
  five million writes. A state file of 8 MB, and a stop while `--settle 20s` held a busy port's
  growth. The deltas added up exactly.
- `--forget` while the watcher is behind with its events. 100 replacements of the driver's folder,
  with 3,000 port names, which leaked no memory or descriptors.
- 4,000 stops on a loaded machine, which all ended by the signal. Ctrl-C on a whole pipeline,
  `nohup`, a rival watcher during a stop, and odd ways to write the options, paths and `LOG_LEVEL`.

### Bug 3: a watcher that's behind forgets a port too early, and its next errors are lost
Port a goes away, and comes back briefly while the watcher is paused or held up by its log. The
other 48 ports' files are rewritten once a second. In bash, in an empty folder, with W as the built
program:

    for p in a p{1..48}; do
      mkdir -p d/$p
      for f in breaks framing parity overruns generation; do echo 0 > d/$p/$f; done
    done
    $W d --forget 10s 2>log & w=$!
    sleep 1; mv d/a .; sleep 2; kill -STOP $w
    for s in {1..10}; do for f in d/p*/[bfpo]*; do echo 0 > $f; done; sleep 1; done
    mv a d; sleep 0.5; mv d/a .; kill -CONT $w
    sleep 1; echo 500 > a/parity; mv a d; sleep 1; kill $w; wait
    grep -v '"port":"p' log

**Right:** a has `readable again`, a delta of 500 and `over threshold`, since its second absence
lasted one second. The ticket and rule 15 say that a port is never forgotten before it has been gone
for DURATION. README.md lets off a visit only while the watch is lost, among lost events or at a
stop, and the log has no `watch lost` or `events lost`. If the other ports are left alone, the
program does give this answer.

**Seen:** a is `forgotten` as soon as the watcher goes on, when its folder has been gone for under a
second, in three runs of three. It then gets a `baseline` with `parity` 500, so the 500 errors have
no delta and no warning. It happened with 1,920 writes to other ports during the pause, and not with
1,000. It also happened with no pause, when those 48 ports' totals rose each second:
- With a log that's read at 20 lines a second, and `--forget 30s`. a was back for two seconds, 25
  seconds after it first went. It was forgotten 16 and 14 seconds after it went again, in two runs
  of two.
- With a log that wasn't read for 22 seconds, and `--forget 20s`. a was forgotten at once when the
  reader went on, just after a visit of half a second.

### For the owner to decide
I saw each of these. None plainly breaks a rule, but each could hurt.

13. **Ctrl-C on `$W d --state s 2>&1 | reader` can lose errors for good.** A line counts as logged
    once it's in the pipe, even if the reader ends without reading it. With a small Python reader,
    and a rise of 50 just before the Ctrl-C, neither run's log had the delta in about half of the
    tries. It never happened with `cat` or `tee`. A reader that dies with lines unread loses them
    too, warnings included. Should README.md give this as a limit?
14. **After exit code 3, the next run's first line can be spoiled.** The log may end with part of a
    line, as README.md says, and a run that appends to that file starts on the same line. With
    `LOG_LEVEL=warn`, that was the owed `over threshold`, in a line that isn't JSON.
15. **A state file in a folder that can't be written is accepted,** if the file itself exists and
    can be. No save can work, so each run warns `state not saved`, and logs the same deltas and
    warning again. README.md gives exit code 4 for a file that "can't be read, written or created".
    Should this be refused at the start?
16. **A port whose four files are rewritten without a rest can hardly be read,** since one of them
    is nearly always empty. With a writer for each file, there were `unreadable` warnings, and up to
    7.5 seconds between deltas. Rule 7 says "however busy the port is", but counts from the reading.
    It didn't happen with a rest of 1ms, or with one writer for all four.
17. **Errors before a port's `baseline` are never logged,** and that can be a long time. `parity`
    rose to 500 half a second after a start with `--settle 3s`, and there was no delta or warning.
    It was the same for a port that lacked `overruns` from the start until after the rise.
18. **A high threshold with a long window makes the saves large.** With `--threshold 1000000
    --window 24h` and 48 very busy ports, FILE grew by about 6 bytes for each delta, to 8.5 MB, and
    the watcher wrote 1.8 GB in 100 seconds. Neither page mentions this.
19. **A change to FILE during a run isn't noticed.** An unrelated file that was moved to its name
    was overwritten with no warning. When FILE was emptied in place and the ports were quiet, a stop
    left it empty, and the next run exited with 4.
