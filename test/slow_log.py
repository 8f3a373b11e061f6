#!/usr/bin/env python3
"""Stops the built program while its log is read slowly, and adds up that log and the next run's."""
import collections, contextlib, json, os, random, signal, tempfile, threading, time

from rig import COUNTERS, WRAP, Lab, expect_end, numbered_ports, pipe, run_cases, small_pipe
from rig import socket_pair, stop, terminal

WINDOW = ["--window", "1h"]


class Tally:
    """A lab whose ports have had their baselines, the errors since, and what has been logged."""

    def __init__(self, ports, parity=0):
        self.lab = Lab(numbered_ports(ports), generation=0, parity=parity)
        self.totals = {
            (port, counter): parity if counter == "parity" else 0
            for port in self.lab.ports
            for counter in COUNTERS
        }
        self.errors, self.wraps = collections.Counter(), collections.Counter()
        self.records = []
        self.run_until_quiet()
        assert len(self.logged("baseline")) == ports
        self.records.clear()

    def set_totals(self, total):
        for key, old in self.totals.items():
            self.errors[key] += (total - old) % WRAP
            self.wraps[key] += total < old
            self.totals[key] = total
            self.lab.write(*key, total)

    def run_until_quiet(self):
        """A run whose log is a file. Its stop logs whatever is left."""
        with tempfile.TemporaryFile(dir=".") as log, self.lab.watching(log, *WINDOW) as watcher:
            size = 0
            while size == 0 or size < os.fstat(log.fileno()).st_size:
                assert watcher.poll() is None
                size = os.fstat(log.fileno()).st_size
                time.sleep(0.7)
            stop(watcher)
            log.seek(0)
            self.records += map(json.loads, log)

    @contextlib.contextmanager
    def slow_run(self, make_log, lines_a_second, settle=0.1, ends_within=7):
        """A run that's stopped at the end of the block. Its reader then takes what's left."""
        lines, has_begun, has_ended = [], threading.Event(), threading.Event()

        def read(reader):
            text = b""
            with contextlib.suppress(OSError):  # A terminal ends with an error.
                while byte := reader.raw.read(1):
                    text += byte
                    if byte == b"\n":
                        lines.append(text)
                        text = b""
                        has_begun.set()
                        has_ended.wait(1 / lines_a_second)
            if text:
                lines.append(text)

        with make_log() as (reader, log):
            reading = threading.Thread(target=read, args=[reader], daemon=True)
            with self.lab.watching(log, *WINDOW, "--settle", f"{settle}s") as watcher:
                log.close()
                reading.start()
                assert has_begun.wait(20)
                yield
                watcher.terminate()
                expect_end(watcher, -signal.SIGTERM, ends_within)
            has_ended.set()
            reading.join()
        assert lines[-1].endswith(b"\n"), f"part of a line: {lines[-1]}"
        self.records += map(json.loads, lines)

    def logged(self, message):
        return [record for record in self.records if record["msg"] == message]

    def expect_all_logged_once(self):
        self.run_until_quiet()
        deltas, wraps = collections.Counter(), collections.Counter()
        for record in self.logged("delta"):
            deltas[record["port"], record["counter"]] += record["delta"]
        for record in self.logged("wrap"):
            wraps[record["port"], record["counter"]] += 1
        warnings = collections.Counter(record["port"] for record in self.logged("over threshold"))
        for what, found, expected in [
            ("errors", deltas, self.errors),
            ("wraps", wraps, self.wraps),
            ("warnings", warnings, collections.Counter(self.lab.ports)),
        ]:
            assert +found == +expected, f"{found.total()} {what}, not {expected.total()}"


def one_burst(ports, make_log, lines_a_second):
    tally = Tally(ports)
    with tally.slow_run(make_log, lines_a_second):
        time.sleep(1)
        tally.set_totals(5)
        time.sleep(1)
    tally.expect_all_logged_once()
    assert [record["delta"] for record in tally.logged("delta")] == [5] * 4 * ports


def steady_errors():
    tally = Tally(48)
    with tally.slow_run(pipe, 20):
        for total in range(1, 13):
            time.sleep(1)
            tally.set_totals(total)
    tally.expect_all_logged_once()


def wraps_that_settle_late():
    tally = Tally(200, parity=WRAP - 6)
    with tally.slow_run(pipe, 500, settle=6, ends_within=8):
        tally.set_totals(5)
        time.sleep(1)
    tally.expect_all_logged_once()


def drawn_stops(make_log, seed):
    """Two runs in a row are stopped, at any point and with any backlog."""
    rng = random.Random(f"{make_log.__name__} {seed}")
    tally = Tally(rng.choice([12, 48, 120]), parity=rng.choice([0, WRAP - 6]))
    for total in [5, 9]:
        # Only a terminal can be left with part of a line, and README.md gives the rate for that.
        rate = rng.choice([10, 40, 400] if make_log is terminal else [0.1, 3, 20, 400])
        settle = rng.choice([0, 0.1, 2])
        with tally.slow_run(make_log, rate, settle, ends_within=6 + 2 * settle):
            time.sleep(rng.random())
            tally.set_totals(total)
            time.sleep(rng.random())
    tally.expect_all_logged_once()


CASES = [
    (steady_errors,),
    (wraps_that_settle_late,),
    (one_burst, 200, pipe, 20),
    (one_burst, 48, terminal, 10),
    *[(drawn_stops, log, seed) for log in [small_pipe, socket_pair, terminal] for seed in range(4)],
]

run_cases(CASES, at_once=len(CASES))
