#!/usr/bin/env python3
"""Runs the built program against busy drivers, and checks that its deltas add up exactly."""
import collections, json, os, random, signal, subprocess, threading, time

from rig import COUNTERS, WRAP, Lab, numbered_ports, wait_until

PORTS = numbered_ports(96)
NEAR_WRAP = WRAP - 1000  # The errors that are drawn while a new load settles stay below 1,000.
SETTLE = 2  # seconds, which leaves room for a slow machine to finish a reload

lab = Lab(PORTS, has_state=False, **dict.fromkeys(COUNTERS, WRAP - 50))
totals = {(port, counter): WRAP - 50 for port in PORTS for counter in COUNTERS}
happened = collections.Counter()
records = []


def add_errors(ports, rng, rounds):
    for _ in range(rounds):
        key, errors = (rng.choice(ports), rng.choice(COUNTERS)), rng.randrange(1, 20)
        totals[key] = (totals[key] + errors) % WRAP
        happened[key] += errors
        lab.write(*key, totals[key], replace=rng.random() < 0.5)


def reload(ports, rng):
    for port in ports:
        for name in rng.sample(COUNTERS + ["generation"], 5):
            if name == "generation":
                lab.write(port, name, 2)
            else:
                # The new total may be below the old one, equal to it, above it or near a wrap.
                old = totals[port, name] % 1000
                totals[port, name] = total = rng.choice([0, old // 2, old, old + 5, NEAR_WRAP])
                happened[port, name] += total
                lab.write(port, name, total)
            time.sleep(0.002)  # This lets the watcher see each stage.


def wrap_high_totals():
    high = [key for key, total in totals.items() if total >= NEAR_WRAP]
    assert high
    for key in high:
        totals[key] = (totals[key] + 1000) % WRAP
        happened[key] += 1000
        lab.write(*key, totals[key])
    return len(high)


def in_parallel(work, *args):
    threads = [
        threading.Thread(target=work, args=(PORTS[n::4], random.Random(n), *args)) for n in range(4)
    ]
    for thread in threads:
        thread.start()
    for thread in threads:
        thread.join()


def logged(message):
    return [record for record in records if record["msg"] == message]


def deltas_add_up():
    reported = collections.Counter()
    for record in logged("delta"):
        assert record["delta"] > 0, record
        reported[record["port"], record["counter"]] += record["delta"]
    return reported == +happened


def overflow_event_queue():
    with open("/proc/sys/fs/inotify/max_queued_events") as file:
        capacity = int(file.read())

    # Linux merges an event with an identical one just before it, so two files take turns.
    with open(f"{lab.driver}/a", "wb", 0) as a, open(f"{lab.driver}/b", "wb", 0) as b:
        for _ in range(capacity):
            a.write(b".")
            b.write(b".")


def read_log():
    for line in watcher.stderr:
        records.append(json.loads(line))


with lab.watching(subprocess.PIPE, "--settle", f"{SETTLE}s", "--window", "1h") as watcher:
    threading.Thread(target=read_log, daemon=True).start()
    wait_until("the baselines", lambda: len(logged("baseline")) == len(PORTS))

    in_parallel(add_errors, 2500)
    wait_until("the deltas of the wraps", deltas_add_up)
    wraps = sum(errors >= 50 for errors in happened.values())

    in_parallel(reload)
    in_parallel(add_errors, 500)
    wait_until("the reloads", lambda: len(logged("reload")) == len(PORTS))
    wait_until("the deltas of the new load", deltas_add_up)

    wraps += wrap_high_totals()
    wait_until("the deltas of the new load's wraps", deltas_add_up)

    losses = len(logged("events lost"))
    watcher.send_signal(signal.SIGSTOP)
    os.waitpid(watcher.pid, os.WUNTRACED)
    overflow_event_queue()
    in_parallel(add_errors, 500)
    watcher.send_signal(signal.SIGCONT)
    wait_until("the deltas after lost events", deltas_add_up)

    assert len(logged("events lost")) > losses
    assert len(logged("wrap")) == wraps
    assert sorted(record["port"] for record in logged("over threshold")) == sorted(PORTS)
