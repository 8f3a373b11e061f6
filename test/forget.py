#!/usr/bin/env python3
"""Has the built program forget ports, with real folders, and while it's paused or blocked."""
import concurrent.futures, contextlib, datetime, fcntl, json, os, shutil, signal, subprocess
import tempfile, time

OTHERS = [f"p{n}" for n in range(48)]


class Lab:
    """A driver's folder, whose ports have 40 parity errors, and a state file."""

    def __init__(self, ports="ab"):
        self.top = tempfile.mkdtemp(dir=".")
        self.driver = f"{self.top}/driver"
        os.mkdir(self.driver)
        for port in ports:
            self.fill(port, 40)
            self.plug_in(port)

    def fill(self, port, parity):
        """Makes a port's folder, outside the driver's."""
        os.makedirs(f"{self.top}/{port}", exist_ok=True)
        files = {"generation": 1, "breaks": 0, "framing": 0, "parity": parity, "overruns": 0}
        for name, value in files.items():
            with open(f"{self.top}/{port}/{name}", "w") as file:
                file.write(f"{value}\n")

    def plug_in(self, port):
        os.rename(f"{self.top}/{port}", f"{self.driver}/{port}")

    def unplug(self, port):
        """Returns a time just before the folder went."""
        now = time.monotonic()
        os.rename(f"{self.driver}/{port}", f"{self.top}/{port}")
        return now

    def set_parity(self, port, parity):
        with open(f"{self.driver}/{port}/parity", "w") as file:
            file.write(f"{parity}\n")

    def rewrite_others(self, total):
        for port in OTHERS:
            for counter in ["breaks", "framing", "parity", "overruns"]:
                with open(f"{self.driver}/{port}/{counter}", "w") as file:
                    file.write(f"{total + (40 if counter == 'parity' else 0)}\n")

    @contextlib.contextmanager
    def watching(self, forget, *args, log=None):
        """Gives the watcher, and both ends of a pipe, which is its log unless another is given."""
        reader, writer = os.pipe()
        fcntl.fcntl(writer, fcntl.F_SETPIPE_SZ, 4096)
        options = ["--state", f"{self.top}/state", "--forget", forget, *args]
        watcher = subprocess.Popen(
            [os.environ["PROGRAM"], self.driver, *options],
            stderr=log or writer,
            env={**os.environ, "LOG_LEVEL": "info"},
        )
        try:
            with open(reader, "rb") as reading:
                yield watcher, reading, writer
        finally:
            watcher.kill()
            watcher.wait()
            os.close(writer)


def read_lines(log, count):
    records = [json.loads(log.readline()) for _ in range(count)]
    return [(record["msg"], record.get("port")) for record in records]


def expect_next(log, *expected):
    lines = read_lines(log, len(expected))
    assert lines == list(expected), lines


def logged_at(record):
    """The end of the millisecond in which a line was made."""
    return datetime.datetime.strptime(record["time"], "%Y-%m-%dT%H:%M:%S.%f%z").timestamp() + 0.001


def stop(watcher):
    watcher.terminate()
    assert watcher.wait(20) == -signal.SIGTERM


def name_is_reused():
    lab = Lab()
    with lab.watching("2s") as (watcher, log, _):
        expect_next(log, ("baseline", "a"), ("baseline", "b"))
        removed_at = time.monotonic()
        shutil.rmtree(f"{lab.driver}/a")
        expect_next(log, ("unreadable", "a"), ("forgotten", "a"))
        assert time.monotonic() - removed_at >= 2
        lab.fill("a", 0)
        lab.plug_in("a")
        expect_next(log, ("baseline", "a"))


def visit_while_held_up(how):
    """a's folder comes and goes when the watcher can't look, and its first time runs out."""
    lab = Lab()
    with lab.watching("4s") as (watcher, log, writer):
        expect_next(log, ("baseline", "a"), ("baseline", "b"))
        lab.unplug("a")
        expect_next(log, ("unreadable", "a"))
        time.sleep(0.5)
        if how == "paused":
            watcher.send_signal(signal.SIGSTOP)
        else:
            os.write(writer, b"." * 4096)
            lab.set_parity("b", 41)
        time.sleep(1)
        lab.plug_in("a")
        removed_at = lab.unplug("a")
        time.sleep(2.5)
        if how == "paused":
            watcher.send_signal(signal.SIGCONT)
        else:
            log.read(4096)
            expect_next(log, ("delta", "b"))
        expect_next(log, ("forgotten", "a"))
        assert time.monotonic() - removed_at >= 4


def back_while_its_last_delta_waits():
    lab = Lab("a")
    with lab.watching("200ms", "--settle", "3s") as (watcher, log, writer):
        expect_next(log, ("baseline", "a"))
        os.write(writer, b"." * 4096)
        lab.set_parity("a", 41)
        time.sleep(1)
        lab.unplug("a")
        time.sleep(1)
        lab.plug_in("a")
        lab.set_parity("a", 43)
        log.read(4096)
        records = [json.loads(log.readline()) for _ in range(2)]
        assert [record.get("delta") for record in records] == [1, 2], records


def visit_behind_other_events():
    lab = Lab(["a", *OTHERS])
    with lab.watching("3s") as (watcher, log, _):
        read_lines(log, 49)
        lab.unplug("a")
        expect_next(log, ("unreadable", "a"))
        time.sleep(0.5)
        watcher.send_signal(signal.SIGSTOP)
        for _ in range(10):
            lab.rewrite_others(0)
            time.sleep(0.3)
        lab.plug_in("a")
        time.sleep(0.5)
        lab.unplug("a")
        watcher.send_signal(signal.SIGCONT)
        lab.fill("a", 540)
        time.sleep(1)
        lab.plug_in("a")
        expect_next(log, ("readable again", "a"))
        assert json.loads(log.readline())["delta"] == 500
        expect_next(log, ("over threshold", "a"))


def never_early(held_up, backlog, then):
    """b's folder visits after its time has run out, while the watcher can't act on that."""
    lab = Lab(["a", "b", *OTHERS])
    with lab.watching("2s") as (watcher, log, writer):
        read_lines(log, 50)
        for port in "ab":
            lab.unplug(port)
        read_lines(log, 2)
        if held_up != "paused":
            os.write(writer, b"." * 4096)
        if held_up == "by a delta":
            lab.set_parity("p0", 41)
        else:
            watcher.send_signal(signal.SIGSTOP)
        time.sleep(1.5)
        if held_up == "by a's last line":
            watcher.send_signal(signal.SIGCONT)
            time.sleep(0.5)

        for _ in range(20 if backlog == "writes" else 0):
            lab.rewrite_others(0)
        if backlog == "a new port":
            lab.fill("c", 0)
            lab.plug_in("c")
        lab.plug_in("b")
        last_there = time.time()
        lab.unplug("b")

        if then == "is stopped":
            watcher.terminate()
        if then == "loses its watch":
            os.rename(lab.driver, f"{lab.driver}.old")
        watcher.send_signal(signal.SIGCONT)
        if held_up != "paused":
            log.read(4096)
        if then == "is stopped":
            assert watcher.wait(20) == -signal.SIGTERM
            os.write(writer, b"null\n")

        for record in iter(lambda: json.loads(log.readline()), None):
            assert record["msg"] != "events lost"
            if (record["msg"], record.get("port")) == ("forgotten", "b"):
                assert logged_at(record) - last_there >= 2, f"{logged_at(record) - last_there}s"
                break


def late_but_not_never():
    """The other ports give more lines than the reader takes, so the watcher is always behind."""
    lab = Lab(["a", *OTHERS])
    with lab.watching("2s") as (_, log, _):
        read_lines(log, 49)
        lab.unplug("a")
        for total in range(1, 200):
            lab.rewrite_others(total)
            if ("forgotten", "a") in read_lines(log, 40):
                return
            time.sleep(0.1)
        assert False, "never forgotten"


def busy_ports_dont_delay_it():
    lab = Lab(["a", *OTHERS])
    with open(f"{lab.top}/log", "w+b") as log, lab.watching("3s", log=log) as (watcher, _, _):
        while os.path.getsize(log.name) == 0 and watcher.poll() is None:
            time.sleep(0.05)
        removed_at = time.time()
        lab.unplug("a")
        for total in range(1, 46):
            lab.rewrite_others(total)
            time.sleep(max(removed_at + total / 10 - time.time(), 0))
        stop(watcher)
        log.seek(0)
        [forgotten] = [record for record in map(json.loads, log) if record["msg"] == "forgotten"]
        assert 3 <= logged_at(forgotten) - removed_at <= 4, (forgotten, removed_at)


def many_ports():
    ports = [f"ttyS{n}" for n in range(2000)]
    lab = Lab(ports)
    with lab.watching("2s") as (watcher, log, _):
        read_lines(log, len(ports))
        for port in ports[1:]:
            lab.unplug(port)
        expected = [(line, port) for line in ["unreadable", "forgotten"] for port in ports[1:]]
        assert sorted(read_lines(log, len(expected))) == sorted(expected)
        stop(watcher)
    with lab.watching("2s") as (watcher, log, _):
        lab.set_parity("ttyS0", 41)
        expect_next(log, ("resumed", "ttyS0"), ("delta", "ttyS0"))


CASES = [
    (name_is_reused,),
    *[(visit_while_held_up, how) for how in ["paused", "blocked"]],
    (back_while_its_last_delta_waits,),
    (visit_behind_other_events,),
    *[
        (never_early, held_up, backlog, then)
        for held_up in ["paused", "by a delta", "by a's last line"]
        for backlog in ["none", "writes", "a new port"]
        for then in ["goes on", "is stopped", "loses its watch"]
    ],
    (late_but_not_never,),
    (busy_ports_dont_delay_it,),
    (many_ports,),
]

# A signal that this script was told to ignore would be ignored by the watcher too.
signal.signal(signal.SIGTERM, signal.SIG_DFL)

# The cases mostly wait, so they run side by side.
with concurrent.futures.ThreadPoolExecutor(12) as pool:
    outcomes = [(case, pool.submit(*case)) for case in CASES]

failures = [f"{case}: {done.exception()!r}" for case, done in outcomes if done.exception()]
assert not failures, "\n".join(["", *failures])
