#!/usr/bin/env python3
"""Runs the built program with an odd port's name, counter's file, state file or log file."""
import json, os, stat, subprocess, time

from rig import BOTH, Lab, expect_log, expect_next, line, run_cases, stop, wait_until, write_number

BASELINES = [line("baseline", port="a"), line("baseline", port="b")]


def expect_nothing_more(watcher):
    stop(watcher)
    assert watcher.stderr.read() == b""


def name_that_needs_escaping():
    name = 'x="é"\n1'
    lab = Lab([name])
    expect_log(lab.short_run("--port", f"{name}=2"), [line("baseline", port=name)])
    lab.write(name, "parity", 3)
    expected = [
        line("resumed", port=name, parity=0),
        line("delta", port=name, delta=3),
        line("over threshold", port=name, threshold=2, errors=3),
    ]
    expect_log(lab.short_run("--port", f"{name}=2", lines=3), expected)


def total_that_isnt_a_plain_file(kind):
    lab = Lab("ab", has_state=False)
    with lab.watching(subprocess.PIPE) as watcher:
        expect_next(watcher.stderr, *BASELINES)
        if kind == "pipe":
            os.mkfifo(f"{lab.top}/odd")
        else:
            write_number(f"{lab.top}/five", 5)
            os.symlink(os.path.abspath(f"{lab.top}/five"), f"{lab.top}/odd")
        os.rename(f"{lab.top}/odd", f"{lab.driver}/a/parity")
        lab.write("b", "parity", 1)
        expect_next(watcher.stderr, line("delta", port="b", delta=1), line("unreadable", port="a"))
        time.sleep(2)
        lab.write("a", "parity", 3, replace=True)
        expect_next(watcher.stderr, line("readable again", port="a"))
        expect_next(watcher.stderr, line("delta", port="a", delta=3))
        expect_nothing_more(watcher)


def state_file_in_the_drivers_folder():
    """A save keeps the file's mode, and its own events don't cause another."""
    lab = Lab("ab")
    lab.state = f"{lab.driver}/state"
    with lab.watching(subprocess.PIPE) as watcher:
        expect_next(watcher.stderr, *BASELINES)
        time.sleep(1)
        os.chmod(lab.state, 0o640)
        before = os.stat(lab.state)
        lab.write("a", "parity", 3)
        expect_next(watcher.stderr, line("delta", port="a", delta=3))
        time.sleep(1)
        saved = os.stat(lab.state)
        assert saved.st_mtime_ns > before.st_mtime_ns and stat.S_IMODE(saved.st_mode) == 0o640
        time.sleep(3)
        assert os.stat(lab.state).st_mtime_ns == saved.st_mtime_ns
        expect_nothing_more(watcher)


def log_that_others_append_to_and_empty(has_state):
    lab = Lab("a", has_state)
    path = f"{lab.top}/log"

    def append(message):
        with open(path, "a") as file:
            file.write(f"{json.dumps(line(message))}\n")

    def contents():
        with open(path, "rb") as file:
            return file.read()

    def expect_file(*expected):
        wait_until(expected[-1], lambda: contents().count(b"\n") >= len(expected))
        expect_log([json.loads(text.decode()) for text in contents().splitlines()], expected)

    append("first")
    with open(path, "ab") as log, lab.watching(log) as watcher:
        expect_file(line("first"), line("baseline"))
        append("other")
        lab.write("a", "parity", 1)
        expect_file(line("first"), line("baseline"), line("other"), line("delta", delta=1))
        os.truncate(path, 0)
        lab.write("a", "parity", 3)
        expect_file(line("delta", delta=2))
        stop(watcher)
        expect_file(line("delta", delta=2))


CASES = [
    (name_that_needs_escaping,),
    *[(total_that_isnt_a_plain_file, kind) for kind in ["pipe", "link"]],
    (state_file_in_the_drivers_folder,),
    *[(log_that_others_append_to_and_empty, has_state) for has_state in BOTH],
]

run_cases(CASES, at_once=len(CASES))
