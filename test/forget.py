#!/usr/bin/env python3
"""Has the built program forget ports, with real folders, and while it's paused or blocked."""
import datetime, json, os, shutil, signal, time

from rig import COUNTERS, Lab, expect_end, expect_next, fill, line, numbered_ports, read_records
from rig import run_cases, small_pipe, stop, wait_until

OTHERS = [f"p{n}" for n in range(48)]


def rewrite_others(lab, errors):
    """Gives the other ports this many errors in each counter, on top of their 40 of parity."""
    for port in OTHERS:
        for counter in COUNTERS:
            lab.write(port, counter, errors + (40 if counter == "parity" else 0))


def messages_and_ports(reader, count):
    return [(record["msg"], record.get("port")) for record in read_records(reader, count)]


def logged_at(record):
    """The end of the millisecond in which a line was made."""
    return datetime.datetime.strptime(record["time"], "%Y-%m-%dT%H:%M:%S.%f%z").timestamp() + 0.001


def name_is_reused():
    lab = Lab("ab", parity=40)
    with small_pipe() as (reader, log), lab.watching(log, "--forget", "2s"):
        expect_next(reader, line("baseline", port="a"), line("baseline", port="b"))
        removed_at = time.monotonic()
        shutil.rmtree(f"{lab.driver}/a")
        expect_next(reader, line("unreadable", port="a"), line("forgotten", port="a"))
        assert time.monotonic() - removed_at >= 2
        lab.make_port("a", parity=0)
        lab.plug_in("a")
        expect_next(reader, line("baseline", port="a"))


def visit_while_held_up(how):
    """a's folder comes and goes when the watcher can't look, and its first time runs out."""
    lab = Lab("ab", parity=40)
    with small_pipe() as (reader, log), lab.watching(log, "--forget", "4s") as watcher:
        expect_next(reader, line("baseline", port="a"), line("baseline", port="b"))
        lab.unplug("a")
        expect_next(reader, line("unreadable", port="a"))
        time.sleep(0.5)
        if how == "paused":
            watcher.send_signal(signal.SIGSTOP)
        else:
            fill(log)
            lab.write("b", "parity", 41)
        time.sleep(1)
        lab.plug_in("a")
        removed_at = lab.unplug("a")
        time.sleep(2.5)
        if how == "paused":
            watcher.send_signal(signal.SIGCONT)
        else:
            reader.read(4096)
            expect_next(reader, line("delta", port="b"))
        expect_next(reader, line("forgotten", port="a"))
        assert time.monotonic() - removed_at >= 4


def back_while_its_last_delta_waits():
    lab = Lab("a", parity=40)
    with small_pipe() as (reader, log), lab.watching(log, "--forget", "200ms", "--settle", "3s"):
        expect_next(reader, line("baseline", port="a"))
        fill(log)
        lab.write("a", "parity", 41)
        time.sleep(1)
        lab.unplug("a")
        time.sleep(1)
        lab.plug_in("a")
        lab.write("a", "parity", 43)
        reader.read(4096)
        expect_next(reader, line("delta", delta=1), line("delta", delta=2))


def visit_behind_other_events():
    lab = Lab(["a", *OTHERS], parity=40)
    with small_pipe() as (reader, log), lab.watching(log, "--forget", "3s") as watcher:
        read_records(reader, 49)
        lab.unplug("a")
        expect_next(reader, line("unreadable", port="a"))
        time.sleep(0.5)
        watcher.send_signal(signal.SIGSTOP)
        for _ in range(10):
            rewrite_others(lab, 0)
            time.sleep(0.3)
        lab.plug_in("a")
        time.sleep(0.5)
        lab.unplug("a")
        watcher.send_signal(signal.SIGCONT)
        lab.make_port("a", parity=540)
        time.sleep(1)
        lab.plug_in("a")
        expect_next(reader, line("readable again", port="a"))
        expect_next(reader, line("delta", port="a", delta=500))
        expect_next(reader, line("over threshold", port="a"))


def never_early(held_up, backlog, then):
    """b's folder visits after its time has run out, while the watcher can't act on that."""
    lab = Lab(["a", "b", *OTHERS], parity=40)
    with small_pipe() as (reader, log), lab.watching(log, "--forget", "2s") as watcher:
        read_records(reader, 50)
        for port in "ab":
            lab.unplug(port)
        read_records(reader, 2)
        if held_up != "paused":
            fill(log)
        if held_up == "by a delta":
            lab.write("p0", "parity", 41)
        else:
            watcher.send_signal(signal.SIGSTOP)
        time.sleep(1.5)
        if held_up == "by a's last line":
            watcher.send_signal(signal.SIGCONT)
            time.sleep(0.5)

        for _ in range(20 if backlog == "writes" else 0):
            rewrite_others(lab, 0)
        if backlog == "a new port":
            lab.make_port("c", parity=0)
            lab.plug_in("c")
        lab.plug_in("b")
        last_there = time.time()
        lab.unplug("b")

        if then == "is stopped":
            watcher.terminate()
        if then == "loses its watch":
            os.rename(lab.driver, f"{lab.driver}.old")
        watcher.send_signal(signal.SIGCONT)
        if held_up != "paused":
            reader.read(4096)
        if then == "is stopped":
            expect_end(watcher, -signal.SIGTERM, 20)
            log.write(b"null\n")

        for record in iter(lambda: json.loads(reader.readline()), None):
            assert record["msg"] != "events lost"
            if (record["msg"], record.get("port")) == ("forgotten", "b"):
                assert logged_at(record) - last_there >= 2, f"{logged_at(record) - last_there}s"
                break


def late_but_not_never():
    """The other ports give more lines than the reader takes, so the watcher is always behind."""
    lab = Lab(["a", *OTHERS], parity=40)
    with small_pipe() as (reader, log), lab.watching(log, "--forget", "2s"):
        read_records(reader, 49)
        lab.unplug("a")
        for total in range(1, 200):
            rewrite_others(lab, total)
            if ("forgotten", "a") in messages_and_ports(reader, 40):
                return
            time.sleep(0.1)
        assert False, "never forgotten"


def busy_ports_dont_delay_it():
    lab = Lab(["a", *OTHERS], parity=40)
    with open(f"{lab.top}/log", "w+b") as log, lab.watching(log, "--forget", "3s") as watcher:
        wait_until("the baselines", lambda: os.path.getsize(log.name) > 0)
        removed_at = time.time()
        lab.unplug("a")
        for total in range(1, 46):
            rewrite_others(lab, total)
            time.sleep(max(removed_at + total / 10 - time.time(), 0))
        stop(watcher)
        log.seek(0)
        [forgotten] = [record for record in map(json.loads, log) if record["msg"] == "forgotten"]
        assert 3 <= logged_at(forgotten) - removed_at <= 4, (forgotten, removed_at)


def many_ports():
    ports = numbered_ports(2000)
    lab = Lab(ports, parity=40)
    with small_pipe() as (reader, log), lab.watching(log, "--forget", "2s") as watcher:
        read_records(reader, len(ports))
        for port in ports[1:]:
            lab.unplug(port)
        expected = [(msg, port) for msg in ["unreadable", "forgotten"] for port in ports[1:]]
        assert sorted(messages_and_ports(reader, len(expected))) == sorted(expected)
        stop(watcher)
    with small_pipe() as (reader, log), lab.watching(log, "--forget", "2s"):
        lab.write("ttyS0", "parity", 41)
        expect_next(reader, line("resumed", port="ttyS0"), line("delta", port="ttyS0"))


CASES = [
    (name_is_reused,),
    *[(visit_while_held_up, how) for how in ["paused", "blocked"]],
    (back_while_its_last_delta_waits,),
    (visit_behind_other_events,),
    *[
        (never_early, held_up, backlog, then)
        for held_up in ["paused", "by a delta", "by a's last line"]
        for backlog in ["none", "writes", "a new port"]
        for then in ["goes on", "is stopped", "loses its watch"]
    ],
    (late_but_not_never,),
    (busy_ports_dont_delay_it,),
    (many_ports,),
]

run_cases(CASES, at_once=12)
