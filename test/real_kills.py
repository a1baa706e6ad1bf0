#!/usr/bin/env python3
"""Kills processes of the built program, $PROGRAM, while monitor has yet to apply its recall.

Each bridge is a wrapper script. Its child is this file, which plays demo/bridge.py when it's given
a desk's name.
"""
import contextlib
import json
import os
import runpy
import select
import shutil
import signal
import subprocess
import sys
import time

DESKS = ["foh", "monitor", "broadcast"]
SELF = os.path.abspath(__file__)
DEMO = os.path.join(os.path.dirname(SELF), "..", "demo")
REVERTED = "All three desks were reverted.\n"

WRAPPERS = {
    "shell": f'#!/bin/sh\n"{sys.executable}" "{SELF}" "$@"\nexit $?\n',
}


def bridge(desk):
    def requests(lines):
        for line in lines:
            kind = json.loads(line)["type"]
            with open("requests", "a") as log:
                log.write(f"{desk} {kind}\n")
            if (desk, kind) == ("monitor", "recall"):
                os.symlink(str(os.getpid()), "busy")
                wait_for("release")
            yield line

    os.environ["STAGE"] = "stage.json"
    sys.stdin = requests(sys.stdin)
    runpy.run_path(f"{DEMO}/bridge.py")


def wait_for(path):
    deadline = time.monotonic() + 60
    while not os.path.lexists(path):
        assert time.monotonic() < deadline, path
        time.sleep(0.01)


def read(path):
    with open(path) as file:
        return file.read()


def launch(*words):
    bridges = [f"--{desk}=./wrapper" for desk in DESKS]
    # Files and not pipes, which a leftover would keep open.
    with open("out", "w") as out, open("err", "w") as err:
        command = [os.environ["PROGRAM"], "--timeout=60s", *bridges, *words]
        return subprocess.Popen(command, stdout=out, stderr=err)


def expect(tool, exit_code, stdout="", stderr=""):
    ran = (tool.wait(90), read("out"), read("err"))
    assert ran == (exit_code, stdout, stderr), (os.getcwd(), ran)


def children(pid):
    tasks = os.listdir(f"/proc/{pid}/task")
    return [int(n) for task in tasks for n in read(f"/proc/{pid}/task/{task}/children").split()]


def kill(pids):
    """Stops them all first, so that none can clean up after another."""
    for number in [signal.SIGSTOP, signal.SIGKILL]:
        for pid in reversed(pids):
            os.kill(pid, number)


def release():
    open("release", "w").close()


@contextlib.contextmanager
def a_recall_that_must_not_last(wrapper, *options):
    """Gives the tool once monitor has its recall, which monitor applies after `release`."""
    folder = f"{wrapper}-{len(os.listdir())}"
    os.mkdir(folder)
    with contextlib.chdir(folder):
        shutil.copy(f"{DEMO}/soundcheck.json", "stage.json")
        with open("wrapper", "w") as file:
            file.write(WRAPPERS[wrapper])
        os.chmod("wrapper", 0o755)
        tool = launch(f"{DEMO}/show.json", *options)
        wait_for("busy")
        monitor = os.pidfd_open(int(os.readlink("busy")))
        time.sleep(0.3)  # The other desks apply theirs.
        try:
            yield tool
        finally:
            release()
        assert select.select([monitor], [], [], 60)[0], "monitor's bridge is still running"
        assert read("stage.json") == read(f"{DEMO}/soundcheck.json"), (folder, read("stage.json"))


def test_a_killed_runs_recall_doesnt_land_after_its_recovery():
    with a_recall_that_must_not_last("shell", "--journal=journal") as tool:
        kill([tool.pid, *children(tool.pid)])
        tool.wait()
        recovery = launch("--recover", "--journal=journal")
        time.sleep(1.5)
        release()
        expect(recovery, 0, REVERTED)


if len(sys.argv) > 1:
    bridge(sys.argv[1])
else:
    test_a_killed_runs_recall_doesnt_land_after_its_recovery()
