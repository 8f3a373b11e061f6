#!/usr/bin/env python3
"""Stops the built program while its log is read slowly, and adds up that log and the next run's."""
import collections, concurrent.futures, contextlib, fcntl, json, os, pty, random, signal, socket
import subprocess, tempfile, threading, time

COUNTERS = ["breaks", "framing", "parity", "overruns"]
WRAP = 2**32


def pipe():
    return os.pipe()


def small_pipe():
    reading, writing = os.pipe()
    fcntl.fcntl(writing, fcntl.F_SETPIPE_SZ, 4096)
    return reading, writing


def socket_pair():
    return [end.detach() for end in socket.socketpair()]


def terminal():
    return pty.openpty()


class Lab:
    """A driver's folder whose ports have had their baselines, and what should be logged of it."""

    def __init__(self, ports, parity=0):
        self.top = tempfile.mkdtemp(dir=".")
        self.ports = [f"ttyS{n}" for n in range(ports)]
        self.totals = {(port, counter): 0 for port in self.ports for counter in COUNTERS}
        self.errors, self.wraps = collections.Counter(), collections.Counter()
        self.records = []
        for port in self.ports:
            os.makedirs(f"{self.top}/driver/{port}")
            self.write(port, "generation", 0)
            self.totals[port, "parity"] = parity
        for key, total in self.totals.items():
            self.write(*key, total)
        self.run_until_quiet()
        assert len(self.logged("baseline")) == ports
        self.records.clear()

    def write(self, port, name, value):
        with open(f"{self.top}/driver/{port}/{name}", "w") as file:
            file.write(f"{value}\n")

    def set_totals(self, total):
        for key, old in self.totals.items():
            self.errors[key] += (total - old) % WRAP
            self.wraps[key] += total < old
            self.totals[key] = total
            self.write(*key, total)

    @contextlib.contextmanager
    def watching(self, log, *args):
        options = ["--state", f"{self.top}/state", "--window", "1h", *args]
        watcher = subprocess.Popen(
            [os.environ["PROGRAM"], f"{self.top}/driver", *options],
            stderr=log,
            env={**os.environ, "LOG_LEVEL": "info"},
        )
        try:
            yield watcher
        finally:
            watcher.kill()
            watcher.wait()

    def run_until_quiet(self):
        """A run whose log is a file. Its stop logs whatever is left."""
        with tempfile.TemporaryFile(dir=".") as log, self.watching(log) as watcher:
            size = 0
            while size == 0 or size < os.fstat(log.fileno()).st_size:
                assert watcher.poll() is None
                size = os.fstat(log.fileno()).st_size
                time.sleep(0.7)
            watcher.terminate()
            assert watcher.wait(20) == -signal.SIGTERM
            log.seek(0)
            self.records += map(json.loads, log)

    @contextlib.contextmanager
    def slow_run(self, make_log, lines_a_second, settle=0.1, ends_within=7):
        """A run that's stopped at the end of the block. Its reader then takes what's left."""
        reading, writing = make_log()
        lines, has_begun, has_ended = [], threading.Event(), threading.Event()

        def read():
            # A terminal ends with an error.
            with open(reading, "rb", buffering=0) as log, contextlib.suppress(OSError):
                line = b""
                while byte := log.read(1):
                    line += byte
                    if byte == b"\n":
                        lines.append(line)
                        line = b""
                        has_begun.set()
                        has_ended.wait(1 / lines_a_second)
            if line:
                lines.append(line)

        reader = threading.Thread(target=read, daemon=True)
        with self.watching(writing, "--settle", f"{settle}s") as watcher:
            os.close(writing)
            reader.start()
            assert has_begun.wait(20)
            yield
            watcher.terminate()
            assert watcher.wait(ends_within) == -signal.SIGTERM
        has_ended.set()
        reader.join()
        assert lines[-1].endswith(b"\n"), f"part of a line: {lines[-1]}"
        self.records += map(json.loads, lines)

    def logged(self, message):
        return [record for record in self.records if record["msg"] == message]

    def expect_all_logged_once(self):
        self.run_until_quiet()
        deltas, wraps = collections.Counter(), collections.Counter()
        for record in self.logged("delta"):
            deltas[record["port"], record["counter"]] += record["delta"]
        for record in self.logged("wrap"):
            wraps[record["port"], record["counter"]] += 1
        warnings = collections.Counter(record["port"] for record in self.logged("over threshold"))
        for what, found, expected in [
            ("errors", deltas, self.errors),
            ("wraps", wraps, self.wraps),
            ("warnings", warnings, collections.Counter(self.ports)),
        ]:
            assert +found == +expected, f"{found.total()} {what}, not {expected.total()}"


def one_burst(ports, make_log, lines_a_second):
    lab = Lab(ports)
    with lab.slow_run(make_log, lines_a_second):
        time.sleep(1)
        lab.set_totals(5)
        time.sleep(1)
    lab.expect_all_logged_once()
    assert [record["delta"] for record in lab.logged("delta")] == [5] * 4 * ports


def steady_errors():
    lab = Lab(48)
    with lab.slow_run(pipe, 20):
        for total in range(1, 13):
            time.sleep(1)
            lab.set_totals(total)
    lab.expect_all_logged_once()


def wraps_that_settle_late():
    lab = Lab(200, parity=WRAP - 6)
    with lab.slow_run(pipe, 500, settle=6, ends_within=8):
        lab.set_totals(5)
        time.sleep(1)
    lab.expect_all_logged_once()


def drawn_stops(make_log, seed):
    """Two runs in a row are stopped, at any point and with any backlog."""
    rng = random.Random(f"{make_log.__name__} {seed}")
    lab = Lab(rng.choice([12, 48, 120]), parity=rng.choice([0, WRAP - 6]))
    for total in [5, 9]:
        # Only a terminal can be left with part of a line, and README.md gives the rate for that.
        rate = rng.choice([10, 40, 400] if make_log is terminal else [0.1, 3, 20, 400])
        settle = rng.choice([0, 0.1, 2])
        with lab.slow_run(make_log, rate, settle, ends_within=6 + 2 * settle):
            time.sleep(rng.random())
            lab.set_totals(total)
            time.sleep(rng.random())
    lab.expect_all_logged_once()


CASES = [
    (steady_errors,),
    (wraps_that_settle_late,),
    (one_burst, 200, pipe, 20),
    (one_burst, 48, terminal, 10),
    *[(drawn_stops, log, seed) for log in [small_pipe, socket_pair, terminal] for seed in range(4)],
]

# A signal that this script was told to ignore would be ignored by the watcher too.
signal.signal(signal.SIGTERM, signal.SIG_DFL)

# The cases mostly wait, so they run side by side.
with concurrent.futures.ThreadPoolExecutor(len(CASES)) as pool:
    outcomes = [(case, pool.submit(*case)) for case in CASES]

failures = [f"{case}: {done.exception()!r}" for case, done in outcomes if done.exception()]
assert not failures, "\n".join(["", *failures])
