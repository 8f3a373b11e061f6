#!/usr/bin/env python3
"""Runs the built program with real logs that are dead, full, slow or stalled."""
import concurrent.futures, contextlib, fcntl, json, os, resource, select, signal, subprocess
import tempfile, threading, time

BOTH = [True, False]
SIGNALS = [signal.SIGINT, signal.SIGTERM, signal.SIGHUP]

# The log is written in another way with --state, so each case runs with and without that.
this_case = threading.local()


def write(driver, name, value, port="ttyS0"):
    with open(f"{driver}/{port}/{name}", "w") as file:
        file.write(f"{value}\n")


def make_driver(ports=1):
    driver = tempfile.mkdtemp(dir=".")
    for port in (f"ttyS{n}" for n in range(ports)):
        os.mkdir(f"{driver}/{port}")
        write(driver, "generation", 1, port)
        for counter in ["breaks", "framing", "parity", "overruns"]:
            write(driver, counter, 0, port)
    return driver


@contextlib.contextmanager
def watching(log, *args, level="info"):
    """Starts a watcher, and gives it the descriptor `log` to keep."""
    state = ["--state", f"{tempfile.mkdtemp(dir='.')}/state"] if this_case.has_state else []
    command = [os.environ["PROGRAM"], *args, *state]
    watcher = subprocess.Popen(command, stderr=log, env={**os.environ, "LOG_LEVEL": level})
    os.close(log)
    try:
        yield watcher
    finally:
        watcher.kill()
        watcher.wait()


def small_pipe(blocks=True):
    reader, writer = os.pipe()
    fcntl.fcntl(writer, fcntl.F_SETPIPE_SZ, 4096)
    os.set_blocking(writer, blocks)
    return open(reader, "rb"), writer


def full_device():
    return os.open("/dev/full", os.O_WRONLY)


def closed_pipe():
    reader, writer = small_pipe()
    reader.close()
    return writer


def read_only_file():
    return os.open("/dev/null", os.O_RDONLY)


DEAD_LOGS = [full_device, closed_pipe, read_only_file]


def close_after_baseline(reader):
    assert json.loads(reader.readline())["msg"] == "baseline"
    reader.close()


def stall(reader):
    """Leaves the log unread for two seconds after it begins."""
    assert select.select([reader], [], [], 20)[0]
    time.sleep(2)


def expect_end(watcher, code, seconds):
    assert watcher.wait(seconds) == code, f"expected {code}, not {watcher.returncode}"


def reader_ends():
    driver, (reader, log) = make_driver(), small_pipe()
    with watching(log, driver) as watcher:
        close_after_baseline(reader)
        write(driver, "parity", 50)
        expect_end(watcher, 3, 2)


def dead_from_the_start(dead_log):
    with watching(dead_log(), make_driver()) as watcher:
        expect_end(watcher, 3, 2)


def line_left_out_cant_fail():
    driver = make_driver()
    with watching(full_device(), driver, level="warn") as watcher:
        time.sleep(2)
        write(driver, "parity", 3)
        time.sleep(2)
        assert watcher.poll() is None
        write(driver, "parity", 50)
        expect_end(watcher, 3, 2)


def file_cant_grow():
    driver = make_driver()
    path = f"{driver}.log"
    with watching(os.open(path, os.O_WRONLY | os.O_CREAT), driver) as watcher:
        while os.path.getsize(path) == 0 and watcher.poll() is None:
            time.sleep(0.05)
        room = os.path.getsize(path) + 20
        resource.prlimit(watcher.pid, resource.RLIMIT_FSIZE, (room, room))
        write(driver, "parity", 50)
        expect_end(watcher, 3, 2)
        assert os.path.getsize(path) == room


def slow_reader_loses_nothing(blocks):
    reader, log = small_pipe(blocks)
    with watching(log, make_driver(200)) as watcher:
        stall(reader)
        records = [json.loads(reader.readline()) for _ in range(200)]
        assert {(record["msg"], record["port"]) for record in records} == {
            ("baseline", f"ttyS{n}") for n in range(200)
        }
        time.sleep(1)
        assert watcher.poll() is None


def stalled_reader_ends():
    reader, log = small_pipe()
    with watching(log, make_driver(200)) as watcher:
        stall(reader)
        reader.close()
        expect_end(watcher, 3, 2)


def stop_with_stalled_reader(blocks, settle):
    """However long a stop may wait for the ports to settle, it doesn't wait longer for the log."""
    reader, log = small_pipe(blocks)
    with reader, watching(log, make_driver(200), "--settle", settle) as watcher:
        stall(reader)
        watcher.terminate()
        expect_end(watcher, -signal.SIGTERM, 6)


def stalled_reader_ends_after_stop(stop):
    reader, log = small_pipe()
    with watching(log, make_driver(200)) as watcher:
        stall(reader)
        watcher.send_signal(stop)
        time.sleep(0.2)
        reader.close()
        expect_end(watcher, -stop, 2)


def stalled_reader_resumes_after_stop(blocks):
    driver, (reader, log) = make_driver(200), small_pipe(blocks)
    with watching(log, driver) as watcher:
        stall(reader)
        watcher.terminate()
        time.sleep(1)
        assert sorted(json.loads(line)["port"] for line in reader) == sorted(os.listdir(driver))
        expect_end(watcher, -signal.SIGTERM, 2)


def stop_outlasts_the_logs_grace():
    """The 5 seconds that a stalled reader gets don't cut short a stop whose log is being read."""
    driver, (reader, log) = make_driver(), small_pipe()
    write(driver, "parity", 2**32 - 1)
    with watching(log, driver, "--settle", "7s") as watcher:
        reader.readline()
        write(driver, "parity", 0)
        watcher.terminate()
        assert [json.loads(line)["msg"] for line in reader] == ["wrap", "delta"]
        expect_end(watcher, -signal.SIGTERM, 2)


def stop_with_dead_log(stop):
    driver, (reader, log) = make_driver(), small_pipe()
    with watching(log, driver, "--settle", "1s") as watcher:
        close_after_baseline(reader)
        write(driver, "parity", 5)
        time.sleep(0.2)
        watcher.send_signal(stop)
        expect_end(watcher, -stop, 6)


def bad_start_keeps_its_code(dead_log):
    with watching(dead_log(), "missing") as watcher:
        expect_end(watcher, 1, 20)
    with watching(dead_log(), make_driver(), "--port", "a") as watcher:
        expect_end(watcher, 2, 20)


def run(has_state, case, *args):
    this_case.has_state = has_state
    case(*args)


CASES = [
    (stop_outlasts_the_logs_grace,),
    *[(stop_with_stalled_reader, blocks, settle) for blocks in BOTH for settle in ["100ms", "3s"]],
    (reader_ends,),
    *[(dead_from_the_start, log) for log in DEAD_LOGS],
    (line_left_out_cant_fail,),
    (file_cant_grow,),
    *[(slow_reader_loses_nothing, blocks) for blocks in BOTH],
    (stalled_reader_ends,),
    *[(stalled_reader_ends_after_stop, stop) for stop in SIGNALS],
    *[(stalled_reader_resumes_after_stop, blocks) for blocks in BOTH],
    *[(stop_with_dead_log, stop) for stop in SIGNALS],
    *[(bad_start_keeps_its_code, log) for log in DEAD_LOGS],
]

# A signal that this script was told to ignore would be ignored by the watcher too.
for stop in SIGNALS:
    signal.signal(stop, signal.SIG_DFL)

# The cases mostly wait, so they run side by side.
with concurrent.futures.ThreadPoolExecutor(12) as pool:
    runs = [(has_state, *case) for case in CASES for has_state in BOTH]
    outcomes = [(case, pool.submit(run, *case)) for case in runs]

failures = [f"{case}: {done.exception()!r}" for case, done in outcomes if done.exception()]
assert not failures, "\n".join(["", *failures])
