#!/usr/bin/env python3
"""Ends the built program in each way, with real logs and disks, and starts it again."""
import concurrent.futures, contextlib, fcntl, json, os, resource, signal, socket, subprocess
import tempfile, threading, time

COUNTERS = ["breaks", "framing", "parity", "overruns"]
ENDS = [signal.SIGTERM, signal.SIGKILL]
FIFTY_ERRORS = [("resumed", 0), ("delta", 50), ("over threshold", 50)]


class Lab:
    """A driver's folder and a state file."""

    def __init__(self, ports=1):
        self.top = tempfile.mkdtemp(dir=".")
        self.state = f"{self.top}/state"
        self.launcher = []
        self.ports = [f"ttyS{n}" for n in range(ports)]
        for port in self.ports:
            os.makedirs(f"{self.top}/driver/{port}")
            self.write("generation", 1, port)
            for counter in COUNTERS:
                self.write(counter, 0, port)

    def write(self, name, value, port="ttyS0"):
        with open(f"{self.top}/driver/{port}/{name}", "w") as file:
            file.write(f"{value}\n")

    @contextlib.contextmanager
    def watching(self, log, *args):
        command = [os.environ["PROGRAM"], f"{self.top}/driver", "--state", self.state, *args]
        settings = {**os.environ, "LOG_LEVEL": "info"}
        watcher = subprocess.Popen([*self.launcher, *command], stderr=log, env=settings)
        try:
            yield watcher
        finally:
            watcher.kill()
            watcher.wait()

    def short_run(self, *args, lines=1):
        """Returns the whole log of a run that's stopped a second after this many lines."""
        with self.watching(subprocess.PIPE, *args) as watcher:
            first = [watcher.stderr.readline() for _ in range(lines)]
            threading.Timer(1, watcher.terminate).start()
            records = [json.loads(line) for line in [*first, *watcher.stderr]]
            expect_end(watcher, -signal.SIGTERM, 20)
        return records


def brief(record):
    """A line's message, and its one number that matters here."""
    numbers = [record[key] for key in ["parity", "delta", "errors"] if key in record]
    return (record["msg"], *numbers)


def expect_log(records, expected):
    assert [brief(record) for record in records] == expected, records


def expect_next(reader, *expected):
    expect_log([json.loads(reader.readline()) for _ in expected], list(expected))


def expect_end(watcher, code, seconds):
    assert watcher.wait(seconds) == code, f"expected {code}, not {watcher.returncode}"


@contextlib.contextmanager
def small_pipe():
    reader, writer = os.pipe()
    fcntl.fcntl(writer, fcntl.F_SETPIPE_SZ, 4096)
    with open(reader, "rb") as reading, open(writer, "wb", buffering=0) as writing:
        yield reading, writing


@contextlib.contextmanager
def socket_pair():
    ours, theirs = socket.socketpair()
    with ours, theirs, ours.makefile("rb") as reading, theirs.makefile("wb", 0) as writing:
        yield reading, writing


def fill(writer):
    """Leaves no room in a log that's empty. Returns how many bytes that took."""
    os.set_blocking(writer.fileno(), False)
    size = 0
    while written := writer.write(b"." * 4096):
        size += written
    os.set_blocking(writer.fileno(), True)
    return size


def limit_file_size(watcher, size):
    resource.prlimit(watcher.pid, resource.RLIMIT_FSIZE, (size, resource.RLIM_INFINITY))


def dead_log(is_stopped):
    lab = Lab()
    with small_pipe() as (reader, log), lab.watching(log, "--settle", "1s") as watcher:
        expect_next(reader, ("baseline", 0))
        time.sleep(2)
        reader.close()
        lab.write("parity", 50)
        if is_stopped:
            time.sleep(0.2)
            watcher.terminate()
        expect_end(watcher, -signal.SIGTERM if is_stopped else 3, 5)

    # The lines are still owed after a run that can't log either.
    with open("/dev/full", "wb") as log, lab.watching(log) as watcher:
        expect_end(watcher, 3, 20)
    expect_log(lab.short_run(), FIFTY_ERRORS)


def log_file_fills_at_the_warning(is_stopped):
    lab = Lab()
    with open(f"{lab.top}/log", "wb", buffering=0) as log:
        log.write(b"." * 4096)  # The limit on a file's size has to leave room for the state.
        with lab.watching(log, "--settle", "1s") as watcher:
            while os.path.getsize(log.name) == 4096 and watcher.poll() is None:
                time.sleep(0.05)
            room = os.path.getsize(log.name) + 150
            limit_file_size(watcher, room)
            lab.write("parity", 50)
            if is_stopped:
                watcher.terminate()
            expect_end(watcher, -signal.SIGTERM if is_stopped else 3, 5)
    with open(log.name) as file:
        lines = file.read()[4096:].split("\n")[:-1]
    expect_log(map(json.loads, lines), [("baseline", 0), ("delta", 50)])
    expect_log(lab.short_run(), [("resumed", 50), ("over threshold", 50)])


def stalled_log(settle, end):
    lab = Lab()
    with small_pipe() as (reader, log), lab.watching(log, "--settle", settle) as watcher:
        expect_next(reader, ("baseline", 0))
        time.sleep(2)
        fill(log)
        lab.write("parity", 50)
        time.sleep(1)
        watcher.send_signal(end)
        expect_end(watcher, -end, 6)

    # What was read is still owed, though the driver no longer shows it.
    lab.write("parity", 0)
    lab.write("generation", 2)
    expect_log(lab.short_run(), FIFTY_ERRORS + [("reload",)])


def slow_log_at_a_stop(make_log):
    lab = Lab()
    with make_log() as (reader, log), lab.watching(log, "--settle", "2s") as watcher:
        expect_next(reader, ("baseline", 0))
        filler = fill(log)
        lab.write("parity", 50)
        watcher.terminate()
        time.sleep(2)
        reader.read(filler)
        expect_next(reader, *FIFTY_ERRORS[1:])
        expect_end(watcher, -signal.SIGTERM, 5)
    expect_log(lab.short_run(), [("resumed", 50)])


def saves_fail(cause):
    lab = Lab()
    folder = f"{lab.top}/kept"
    os.mkdir(folder)
    lab.state = f"{folder}/state"
    with lab.watching(subprocess.PIPE) as watcher:
        expect_next(watcher.stderr, ("baseline", 0))
        time.sleep(1)
        if cause == "size":
            limit_file_size(watcher, 10)
        else:
            os.rename(folder, f"{folder}.away")
        for total in [9, 10]:
            lab.write("parity", total)
            time.sleep(1)
        # In a development build, which scripts are given, the runtime logs a failed write too.
        own = (line for line in watcher.stderr if b'"msg":"Disk.write_at failed' not in line)
        lines = [brief(json.loads(next(own))) for _ in range(3)]
        assert sorted(lines) == [("delta", 1), ("delta", 9), ("state not saved",)], lines
        if cause == "size":
            limit_file_size(watcher, resource.RLIM_INFINITY)
        else:
            os.rename(f"{folder}.away", folder)
        expect_next(watcher.stderr, ("state saved again",))
    expect_log(lab.short_run(), [("resumed", 10)])
    assert os.listdir(folder) == ["state"]


def could_never_be_saved(cause):
    lab = Lab()
    folder = f"{lab.top}/kept"
    os.mkdir(folder)
    lab.state = f"{folder}/state"
    if cause == "slash":
        lab.state += "/"
    elif cause == "link with a slash":
        os.symlink("target/", lab.state)
    else:
        lab.short_run()
        os.chmod(folder, 0o555)
        if os.geteuid() == 0:
            lab.launcher = ["setpriv", "--bounding-set=-dac_override", "--inh-caps=-dac_override"]

    def contents():
        stats = {entry.name: entry.stat(follow_symlinks=False) for entry in os.scandir(folder)}
        return os.stat(folder).st_mtime_ns, {name: stat.st_ctime_ns for name, stat in stats.items()}

    before = contents()
    try:
        with lab.watching(subprocess.PIPE) as watcher:
            expect_end(watcher, 4, 5)
            expect_log([json.loads(line) for line in watcher.stderr], [("can't use state",)])
        assert contents() == before
    finally:
        os.chmod(folder, 0o755)


def others_are_refused_while_it_saves():
    lab = Lab()
    real, link = lab.state, f"{lab.top}/link"
    os.symlink("state", link)
    lab.state = link
    with lab.watching(subprocess.PIPE, "--threshold", "1000") as first:
        expect_next(first.stderr, ("baseline", 0))
        for total in range(1, 101):
            lab.write("parity", total)
            lab.state = [real, link][total % 2]
            with open("/dev/full", "wb") as log, lab.watching(log) as other:
                expect_end(other, 4, 20)
        first.terminate()
        assert sum(json.loads(line)["delta"] for line in first.stderr) == 100
    expect_log(lab.short_run(), [("resumed", 100)])
    assert os.path.islink(link)


def killed_at_any_time():
    """Each run carries on from a total that an earlier one logged, and none is skipped."""
    lab, total, logged = Lab(), 0, 0
    lab.short_run()
    for run in range(20):
        with lab.watching(subprocess.PIPE, "--threshold", "100000") as watcher:
            message, counts_from = brief(json.loads(watcher.stderr.readline()))
            assert message == "resumed" and counts_from <= logged
            for _ in range(200 + run * 5):
                total += 1
                lab.write("parity", total)
                time.sleep(0.001)
            watcher.kill()
            deltas = sum(json.loads(line)["delta"] for line in watcher.stderr)
            logged = max(logged, counts_from + deltas)
    resumed, *rest = lab.short_run("--threshold", "100000")
    assert resumed["parity"] + sum(record["delta"] for record in rest) == total


def killed_with_a_slow_reader():
    """One round of the ports takes seconds here, and only its last second may be repeated."""
    lab = Lab(300)
    with small_pipe() as (reader, log), lab.watching(log):
        early = {json.loads(reader.readline())["port"] for _ in range(30)}
        for _ in range(4):
            time.sleep(0.6)
            for _ in range(30):
                reader.readline()
    assert early <= {record["port"] for record in lab.short_run() if record["msg"] == "resumed"}


def many_ports():
    lab = Lab(2000)
    assert len(lab.short_run(lines=2000)) == 2000
    for port in lab.ports:
        lab.write("parity", 50, port)
    assert sorted(map(brief, lab.short_run(lines=6000))) == sorted(FIFTY_ERRORS * 2000)
    expect_log(lab.short_run(lines=2000), [("resumed", 50)] * 2000)


CASES = [
    (killed_at_any_time,),
    (killed_with_a_slow_reader,),
    (many_ports,),
    (others_are_refused_while_it_saves,),
    *[(could_never_be_saved, cause) for cause in ["slash", "link with a slash", "folder"]],
    *[(saves_fail, cause) for cause in ["size", "folder"]],
    *[(stalled_log, settle, end) for settle in ["100ms", "3s"] for end in ENDS],
    *[(dead_log, is_stopped) for is_stopped in [False, True]],
    *[(log_file_fills_at_the_warning, is_stopped) for is_stopped in [False, True]],
    *[(slow_log_at_a_stop, make_log) for make_log in [small_pipe, socket_pair]],
]

# A signal that this script was told to ignore would be ignored by the watcher too.
signal.signal(signal.SIGTERM, signal.SIG_DFL)

# The cases mostly wait, so they run side by side.
with concurrent.futures.ThreadPoolExecutor(8) as pool:
    outcomes = [(case, pool.submit(*case)) for case in CASES]

failures = [f"{case}: {done.exception()!r}" for case, done in outcomes if done.exception()]
assert not failures, "\n".join(["", *failures])
