#!/usr/bin/env python3
"""Ends the built program in each way, with real logs and disks, and starts it again."""
import json, os, resource, signal, subprocess, time

from rig import BOTH, Lab, expect_end, expect_log, expect_next, fill, full_device, limit_file_size
from rig import line, numbered_ports, read_records, run_cases, small_pipe, socket_pair, wait_until

ENDS = [signal.SIGTERM, signal.SIGKILL]
BASELINE = line("baseline", parity=0)
FIFTY_ERRORS = [line("delta", delta=50), line("over threshold", errors=50)]


def resumed(parity):
    return line("resumed", parity=parity)


def by_message(records):
    return sorted(records, key=lambda record: record["msg"])


def dead_log(is_stopped):
    lab = Lab()
    with small_pipe() as (reader, log), lab.watching(log, "--settle", "1s") as watcher:
        expect_next(reader, BASELINE)
        time.sleep(2)
        reader.close()
        lab.write("ttyS0", "parity", 50)
        if is_stopped:
            time.sleep(0.2)
            watcher.terminate()
        expect_end(watcher, -signal.SIGTERM if is_stopped else 3, 5)

    # The lines are still owed after a run that can't log either.
    with full_device() as log, lab.watching(log) as watcher:
        expect_end(watcher, 3, 20)
    expect_log(lab.short_run(), [resumed(0), *FIFTY_ERRORS])


def log_file_fills_at_the_warning(is_stopped):
    lab = Lab()
    with open(f"{lab.top}/log", "wb", buffering=0) as log:
        log.write(b"." * 4096)  # The limit on a file's size has to leave room for the state.
        with lab.watching(log, "--settle", "1s") as watcher:
            wait_until("the baseline", lambda: os.path.getsize(log.name) > 4096)
            room = os.path.getsize(log.name) + 150
            limit_file_size(watcher, room)
            lab.write("ttyS0", "parity", 50)
            if is_stopped:
                watcher.terminate()
            expect_end(watcher, -signal.SIGTERM if is_stopped else 3, 5)
    with open(log.name) as file:
        lines = file.read()[4096:].split("\n")[:-1]
    expect_log([json.loads(text) for text in lines], [BASELINE, line("delta", delta=50)])
    expect_log(lab.short_run(), [resumed(50), line("over threshold", errors=50)])


def stalled_log(settle, end):
    lab = Lab()
    with small_pipe() as (reader, log), lab.watching(log, "--settle", settle) as watcher:
        expect_next(reader, BASELINE)
        time.sleep(2)
        fill(log)
        lab.write("ttyS0", "parity", 50)
        time.sleep(1)
        watcher.send_signal(end)
        expect_end(watcher, -end, 6)

    # What was read is still owed, though the driver no longer shows it.
    lab.write("ttyS0", "parity", 0)
    lab.write("ttyS0", "generation", 2)
    expect_log(lab.short_run(), [resumed(0), *FIFTY_ERRORS, line("reload")])


def slow_log_at_a_stop(make_log):
    lab = Lab()
    with make_log() as (reader, log), lab.watching(log, "--settle", "2s") as watcher:
        expect_next(reader, BASELINE)
        filler = fill(log)
        lab.write("ttyS0", "parity", 50)
        watcher.terminate()
        time.sleep(2)
        reader.read(filler)
        expect_next(reader, *FIFTY_ERRORS)
        expect_end(watcher, -signal.SIGTERM, 5)
    expect_log(lab.short_run(), [resumed(50)])


def saves_fail(cause):
    lab = Lab()
    folder = f"{lab.top}/kept"
    os.mkdir(folder)
    lab.state = f"{folder}/state"
    with lab.watching(subprocess.PIPE) as watcher:
        expect_next(watcher.stderr, BASELINE)
        time.sleep(1)
        if cause == "size":
            limit_file_size(watcher, 10)
        else:
            os.rename(folder, f"{folder}.away")
        for total in [9, 10]:
            lab.write("ttyS0", "parity", total)
            time.sleep(1)
        # In a development build, which scripts are given, the runtime logs a failed write too.
        own = (text for text in watcher.stderr if b'"msg":"Disk.write_at failed' not in text)
        records = [json.loads(next(own)) for _ in range(3)]
        expected = [line("delta", delta=9), line("delta", delta=1), line("state not saved")]
        expect_log(by_message(records), expected)
        if cause == "size":
            limit_file_size(watcher, resource.RLIM_INFINITY)
        else:
            os.rename(f"{folder}.away", folder)
        expect_next(watcher.stderr, line("state saved again"))
    expect_log(lab.short_run(), [resumed(10)])
    assert os.listdir(folder) == ["state"]


def could_never_be_saved(cause):
    lab = Lab()
    folder = f"{lab.top}/kept"
    os.mkdir(folder)
    lab.state = f"{folder}/state"
    if cause == "slash":
        lab.state += "/"
    elif cause == "link with a slash":
        os.symlink("target/", lab.state)
    else:
        lab.short_run()
        os.chmod(folder, 0o555)
        if os.geteuid() == 0:
            lab.launcher = ["setpriv", "--bounding-set=-dac_override", "--inh-caps=-dac_override"]

    def contents():
        stats = {entry.name: entry.stat(follow_symlinks=False) for entry in os.scandir(folder)}
        return os.stat(folder).st_mtime_ns, {name: stat.st_ctime_ns for name, stat in stats.items()}

    before = contents()
    try:
        with lab.watching(subprocess.PIPE) as watcher:
            expect_end(watcher, 4, 5)
            expect_log([json.loads(text) for text in watcher.stderr], [line("can't use state")])
        assert contents() == before
    finally:
        os.chmod(folder, 0o755)


def others_are_refused_while_it_saves():
    lab = Lab()
    real, link = lab.state, f"{lab.top}/link"
    os.symlink("state", link)
    lab.state = link
    with lab.watching(subprocess.PIPE, "--threshold", "1000") as first:
        expect_next(first.stderr, BASELINE)
        for total in range(1, 101):
            lab.write("ttyS0", "parity", total)
            lab.state = [real, link][total % 2]
            with full_device() as log, lab.watching(log) as other:
                expect_end(other, 4, 20)
        first.terminate()
        assert sum(json.loads(text)["delta"] for text in first.stderr) == 100
    expect_log(lab.short_run(), [resumed(100)])
    assert os.path.islink(link)


def killed_at_any_time():
    """Each run carries on from a total that an earlier one logged, and none is skipped."""
    lab, total, logged = Lab(), 0, 0
    lab.short_run()
    for run in range(20):
        with lab.watching(subprocess.PIPE, "--threshold", "100000") as watcher:
            [first] = read_records(watcher.stderr, 1)
            assert first["msg"] == "resumed" and first["parity"] <= logged
            for _ in range(200 + run * 5):
                total += 1
                lab.write("ttyS0", "parity", total)
                time.sleep(0.001)
            watcher.kill()
            deltas = sum(json.loads(text)["delta"] for text in watcher.stderr)
            logged = max(logged, first["parity"] + deltas)
    first, *rest = lab.short_run("--threshold", "100000")
    assert first["parity"] + sum(record["delta"] for record in rest) == total


def killed_with_a_slow_reader():
    """One round of the ports takes seconds here, and only its last second may be repeated."""
    lab = Lab(numbered_ports(300))
    with small_pipe() as (reader, log), lab.watching(log):
        early = {record["port"] for record in read_records(reader, 30)}
        for _ in range(4):
            time.sleep(0.6)
            for _ in range(30):
                reader.readline()
    assert early <= {record["port"] for record in lab.short_run() if record["msg"] == "resumed"}


def many_ports():
    lab = Lab(numbered_ports(2000))
    assert len(lab.short_run(lines=2000)) == 2000
    for port in lab.ports:
        lab.write(port, "parity", 50)
    expected = [resumed(0), *FIFTY_ERRORS] * 2000
    expect_log(by_message(lab.short_run(lines=6000)), by_message(expected))
    expect_log(lab.short_run(lines=2000), [resumed(50)] * 2000)


CASES = [
    (killed_at_any_time,),
    (killed_with_a_slow_reader,),
    (many_ports,),
    (others_are_refused_while_it_saves,),
    *[(could_never_be_saved, cause) for cause in ["slash", "link with a slash", "folder"]],
    *[(saves_fail, cause) for cause in ["size", "folder"]],
    *[(stalled_log, settle, end) for settle in ["100ms", "3s"] for end in ENDS],
    *[(dead_log, is_stopped) for is_stopped in BOTH],
    *[(log_file_fills_at_the_warning, is_stopped) for is_stopped in BOTH],
    *[(slow_log_at_a_stop, make_log) for make_log in [small_pipe, socket_pair]],
]

run_cases(CASES, at_once=8)
