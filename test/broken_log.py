#!/usr/bin/env python3
"""Runs the built program with real logs that are dead, full, slow or stalled."""
import contextlib, json, os, select, signal, time

from rig import BOTH, STOPS, WRAP, Lab, expect_end, expect_next, full_device, limit_file_size, line
from rig import numbered_ports, read_records, run_cases, small_pipe, wait_until

MANY_PORTS = numbered_ports(200)  # Their baselines don't fit in a small pipe.


@contextlib.contextmanager
def closed_pipe():
    with small_pipe() as (reader, log):
        reader.close()
        yield log


def read_only_file():
    return open("/dev/null", "rb")


DEAD_LOGS = [full_device, closed_pipe, read_only_file]


def close_after_baseline(reader, log):
    log.close()
    expect_next(reader, line("baseline"))
    reader.close()


def stall(reader):
    """Leaves the log unread for two seconds after it begins."""
    assert select.select([reader], [], [], 20)[0]
    time.sleep(2)


def reader_ends(has_state):
    lab = Lab(has_state=has_state)
    with small_pipe() as (reader, log), lab.watching(log) as watcher:
        close_after_baseline(reader, log)
        lab.write("ttyS0", "parity", 50)
        expect_end(watcher, 3, 2)


def dead_from_the_start(has_state, dead_log):
    lab = Lab(has_state=has_state)
    with dead_log() as log, lab.watching(log) as watcher:
        expect_end(watcher, 3, 2)


def line_left_out_cant_fail(has_state):
    lab = Lab(has_state=has_state)
    with full_device() as log, lab.watching(log, level="warn") as watcher:
        time.sleep(2)
        lab.write("ttyS0", "parity", 3)
        time.sleep(2)
        assert watcher.poll() is None
        lab.write("ttyS0", "parity", 50)
        expect_end(watcher, 3, 2)


def file_cant_grow(has_state):
    lab = Lab(has_state=has_state)
    with open(f"{lab.top}/log", "wb") as log, lab.watching(log) as watcher:
        wait_until("the baseline", lambda: os.path.getsize(log.name) > 0)
        room = os.path.getsize(log.name) + 20
        limit_file_size(watcher, room)
        lab.write("ttyS0", "parity", 50)
        expect_end(watcher, 3, 2)
        assert os.path.getsize(log.name) == room


def slow_reader_loses_nothing(has_state, blocks):
    lab = Lab(MANY_PORTS, has_state)
    with small_pipe(blocks) as (reader, log), lab.watching(log) as watcher:
        log.close()
        stall(reader)
        logged = {(record["msg"], record["port"]) for record in read_records(reader, 200)}
        assert logged == {("baseline", port) for port in MANY_PORTS}
        time.sleep(1)
        assert watcher.poll() is None


def stalled_reader_ends(has_state):
    lab = Lab(MANY_PORTS, has_state)
    with small_pipe() as (reader, log), lab.watching(log) as watcher:
        stall(reader)
        reader.close()
        expect_end(watcher, 3, 2)


def stop_with_stalled_reader(has_state, blocks, settle):
    """However long a stop may wait for the ports to settle, it doesn't wait longer for the log."""
    lab = Lab(MANY_PORTS, has_state)
    with small_pipe(blocks) as (reader, log), lab.watching(log, "--settle", settle) as watcher:
        stall(reader)
        watcher.terminate()
        expect_end(watcher, -signal.SIGTERM, 6)


def stalled_reader_ends_after_stop(has_state, stop):
    lab = Lab(MANY_PORTS, has_state)
    with small_pipe() as (reader, log), lab.watching(log) as watcher:
        stall(reader)
        watcher.send_signal(stop)
        time.sleep(0.2)
        reader.close()
        expect_end(watcher, -stop, 2)


def stalled_reader_resumes_after_stop(has_state, blocks):
    lab = Lab(MANY_PORTS, has_state)
    with small_pipe(blocks) as (reader, log), lab.watching(log) as watcher:
        log.close()
        stall(reader)
        watcher.terminate()
        time.sleep(1)
        assert sorted(json.loads(text)["port"] for text in reader) == sorted(MANY_PORTS)
        expect_end(watcher, -signal.SIGTERM, 2)


def stop_outlasts_the_logs_grace(has_state):
    """The 5 seconds that a stalled reader gets don't cut short a stop whose log is being read."""
    lab = Lab(has_state=has_state, parity=WRAP - 1)
    with small_pipe() as (reader, log), lab.watching(log, "--settle", "7s") as watcher:
        log.close()
        reader.readline()
        lab.write("ttyS0", "parity", 0)
        watcher.terminate()
        assert [json.loads(text)["msg"] for text in reader] == ["wrap", "delta"]
        expect_end(watcher, -signal.SIGTERM, 2)


def stop_with_dead_log(has_state, stop):
    lab = Lab(has_state=has_state)
    with small_pipe() as (reader, log), lab.watching(log, "--settle", "1s") as watcher:
        close_after_baseline(reader, log)
        lab.write("ttyS0", "parity", 5)
        time.sleep(0.2)
        watcher.send_signal(stop)
        expect_end(watcher, -stop, 6)


def bad_start_keeps_its_code(has_state, dead_log):
    lab = Lab(has_state=has_state)
    with dead_log() as log, lab.watching(log, "--port", "a") as watcher:
        expect_end(watcher, 2, 20)
    lab.driver = "missing"
    with dead_log() as log, lab.watching(log) as watcher:
        expect_end(watcher, 1, 20)


CASES = [
    (stop_outlasts_the_logs_grace,),
    *[(stop_with_stalled_reader, blocks, settle) for blocks in BOTH for settle in ["100ms", "3s"]],
    (reader_ends,),
    *[(dead_from_the_start, log) for log in DEAD_LOGS],
    (line_left_out_cant_fail,),
    (file_cant_grow,),
    *[(slow_reader_loses_nothing, blocks) for blocks in BOTH],
    (stalled_reader_ends,),
    *[(stalled_reader_ends_after_stop, stop) for stop in STOPS],
    *[(stalled_reader_resumes_after_stop, blocks) for blocks in BOTH],
    *[(stop_with_dead_log, stop) for stop in STOPS],
    *[(bad_start_keeps_its_code, log) for log in DEAD_LOGS],
]

# The log is written in another way with --state, so each case runs with and without that.
run_cases([(case, has_state, *args) for case, *args in CASES for has_state in BOTH], at_once=12)
