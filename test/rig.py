"""What the scripts in this folder share: a driver to watch, logs to give the watcher, and a runner.

It has no #! line, so it isn't run as a script itself.
"""
import concurrent.futures, contextlib, fcntl, json, os, pty, resource, signal, socket, subprocess
import tempfile, threading, time

COUNTERS = ["breaks", "framing", "parity", "overruns"]
WRAP = 2**32
STOPS = [signal.SIGINT, signal.SIGTERM, signal.SIGHUP]
BOTH = [True, False]


def numbered_ports(count):
    return [f"ttyS{n}" for n in range(count)]


class Lab:
    """A driver's folder and a state file. The ports start with `files`, as `make_port` has it."""

    def __init__(self, ports=("ttyS0",), has_state=True, **files):
        self.top = tempfile.mkdtemp(dir=".")
        self.driver = f"{self.top}/driver"
        self.state = f"{self.top}/state" if has_state else None
        self.ports = list(ports)
        self.launcher = []  # a command that the watcher is run under
        os.mkdir(self.driver)
        for port in self.ports:
            self.make_port(port, **files)
            self.plug_in(port)

    def make_port(self, port, **files):
        """Fills a port's folder outside the driver's. By default its generation is 1, with 0s."""
        os.makedirs(f"{self.top}/{port}", exist_ok=True)
        for name, value in {"generation": 1, **dict.fromkeys(COUNTERS, 0), **files}.items():
            write_number(f"{self.top}/{port}/{name}", value)

    def plug_in(self, port):
        os.rename(f"{self.top}/{port}", f"{self.driver}/{port}")

    def unplug(self, port):
        """Returns a time just before the folder went."""
        now = time.monotonic()
        os.rename(f"{self.driver}/{port}", f"{self.top}/{port}")
        return now

    def write(self, port, name, value, replace=False):
        """Rewrites one of a port's files in place, or else replaces it in one step."""
        path = f"{self.driver}/{port}/{name}"
        write_number(f"{path}.new" if replace else path, value)
        if replace:
            os.rename(f"{path}.new", path)

    @contextlib.contextmanager
    def watching(self, log, *options, level="info"):
        """Starts a watcher, and kills it if it's still running at the end of the block."""
        state = ["--state", self.state] if self.state else []
        command = [*self.launcher, os.environ["PROGRAM"], self.driver, *state, *options]
        watcher = subprocess.Popen(command, stderr=log, env={**os.environ, "LOG_LEVEL": level})
        try:
            yield watcher
        finally:
            watcher.kill()
            watcher.wait()

    def short_run(self, *options, lines=1):
        """Returns the whole log of a run that's stopped a second after this many lines."""
        with self.watching(subprocess.PIPE, *options) as watcher:
            first = read_records(watcher.stderr, lines)
            threading.Timer(1, watcher.terminate).start()
            rest = [json.loads(text) for text in watcher.stderr]
            expect_end(watcher, -signal.SIGTERM, 20)
        return first + rest


def write_number(path, value):
    with open(path, "w") as file:
        file.write(f"{value}\n")


@contextlib.contextmanager
def both_ends(reading, writing):
    """Each kind of log below gives a `with` its reader's end, and the end for the watcher."""
    with open(reading, "rb") as reader, open(writing, "wb", buffering=0) as log:
        yield reader, log


def pipe():
    return both_ends(*os.pipe())


def small_pipe(blocks=True):
    reading, writing = os.pipe()
    fcntl.fcntl(writing, fcntl.F_SETPIPE_SZ, 4096)
    os.set_blocking(writing, blocks)
    return both_ends(reading, writing)


def socket_pair():
    return both_ends(*(end.detach() for end in socket.socketpair()))


def terminal():
    return both_ends(*pty.openpty())


def full_device():
    return open("/dev/full", "wb")


def fill(log):
    """Leaves no room in a log that's empty. Returns how many bytes that took."""
    os.set_blocking(log.fileno(), False)
    size = 0
    while written := log.write(b"." * 4096):
        size += written
    os.set_blocking(log.fileno(), True)
    return size


def limit_file_size(watcher, size):
    resource.prlimit(watcher.pid, resource.RLIMIT_FSIZE, (size, resource.RLIM_INFINITY))


def read_records(reader, count):
    return [json.loads(reader.readline()) for _ in range(count)]


def line(message, **fields):
    """A line that's expected. It may have other fields too."""
    return {"msg": message, **fields}


def expect_log(records, expected):
    assert len(records) == len(expected), records
    for record, wanted in zip(records, expected):
        assert wanted.items() <= record.items(), f"expected {wanted}, not {record}"


def expect_next(reader, *expected):
    expect_log(read_records(reader, len(expected)), expected)


def expect_end(watcher, code, seconds):
    assert watcher.wait(seconds) == code, f"expected {code}, not {watcher.returncode}"


def stop(watcher):
    watcher.terminate()
    expect_end(watcher, -signal.SIGTERM, 20)


def wait_until(what, is_done):
    deadline = time.monotonic() + 20
    while not is_done():
        assert time.monotonic() < deadline, f"gave up waiting for {what}"
        time.sleep(0.05)


def run_cases(cases, at_once):
    """Runs each case, which is a function and its arguments, and fails if any of them does."""
    # A signal that this script was told to ignore would be ignored by the watcher too.
    for kind in STOPS:
        signal.signal(kind, signal.SIG_DFL)

    # The cases mostly wait, so they run side by side.
    with concurrent.futures.ThreadPoolExecutor(at_once) as pool:
        outcomes = [(case, pool.submit(*case)) for case in cases]

    failures = [f"{case}: {done.exception()!r}" for case, done in outcomes if done.exception()]
    assert not failures, "\n".join(["", *failures])
