#!/usr/bin/env python3
"""Kills processes of the built program, $PROGRAM, while monitor has yet to apply its recall.

Each bridge is a wrapper script. Its child is this file, which plays demo/bridge.py when it's given
a desk's name.
"""
import contextlib
import ctypes
import itertools
import json
import os
import runpy
import select
import shutil
import signal
import sys
import time

from harness import (
    REVERTED, RUNNING, SCRIPT, UNCHANGED, UNFINISHED, expect, launch, main, read, result,
    wait_until,
)

DEMO = os.path.join(os.path.dirname(SCRIPT), "..", "demo")
KILLED = "recall failed: its bridge was killed by signal 9\n"


def in_shell(prefix):
    return f'#!/bin/sh\n{prefix} "{sys.executable}" "{SCRIPT}" "$@"\nexit $?\n'


def in_python(options):
    call = f"subprocess.call([sys.executable, {SCRIPT!r}, sys.argv[1]], {options})"
    return f"#!{sys.executable}\nimport subprocess, sys\nsys.exit({call})\n"


# Each but the first keeps from its child something that the child could be known by.
WRAPPERS = {
    "shell": in_shell(""),
    "redirections": in_shell("exec" + "".join(f" {n}>/dev/null" for n in range(3, 10)) + ";"),
    "no variables": in_shell("env -i"),
    "own limits": in_shell("ulimit -f 100000;"),
    "no descriptors": in_python("close_fds=True"),
    "daemon": in_python("close_fds=True, start_new_session=True, env={}"),
}


def bridge(desk):
    def requests(lines):
        for line in lines:
            kind = json.loads(line)["type"]
            with open("requests", "a") as log:
                log.write(f"{desk} {kind}\n")
            if (desk, kind) == ("monitor", "recall"):
                os.symlink(str(os.getpid()), "busy")
                wait_until(lambda: os.path.exists("release"))
            yield line

    signal.signal(signal.SIGPIPE, signal.SIG_DFL)  # A leftover ends quietly when it answers.
    os.environ["STAGE"] = "stage.json"
    sys.stdin = requests(sys.stdin)
    runpy.run_path(f"{DEMO}/bridge.py")


def start(*words, **options):
    return launch(*words, bridge="./wrapper", to_files=True, **options)


def children(pid):
    tasks = os.listdir(f"/proc/{pid}/task")
    return [int(n) for task in tasks for n in read(f"/proc/{pid}/task/{task}/children").split()]


def family(pid):
    return [pid] + [below for child in children(pid) for below in family(child)]


def watchers(tool):
    """Returns the tool's child that monitor's bridge runs under, and its other children."""
    [own] = [child for child in children(tool.pid) if int(os.readlink("busy")) in family(child)]
    return own, [child for child in children(tool.pid) if child != own]


def kill(pids):
    """Stops them all first, so that none can clean up after another."""
    for number in [signal.SIGSTOP, signal.SIGKILL]:
        for pid in reversed(pids):
            os.kill(pid, number)


def set_adopts_orphans(adopts):
    set_child_subreaper = 36
    assert ctypes.CDLL(None).prctl(set_child_subreaper, int(adopts), 0, 0, 0) == 0


def release():
    open("release", "w").close()


@contextlib.contextmanager
def a_recall_that_must_not_last(wrapper, *options):
    """Gives the tool once monitor has its recall, which monitor applies after `release`."""
    folder = f"{wrapper}-{len(os.listdir())}"
    os.mkdir(folder)
    with contextlib.chdir(folder):
        shutil.copy(f"{DEMO}/soundcheck.json", "stage.json")
        with open("wrapper", "w") as file:
            file.write(WRAPPERS[wrapper])
        os.chmod("wrapper", 0o755)
        tool = start(f"{DEMO}/show.json", *options)
        wait_until(lambda: os.path.lexists("busy") and read("requests").count("recall") == 3)
        monitor = os.pidfd_open(int(os.readlink("busy")))
        try:
            yield tool
        finally:
            release()
        assert select.select([monitor], [], [], 60)[0], "monitor's bridge is still running"
        assert read("stage.json") == read(f"{DEMO}/soundcheck.json"), (folder, read("stage.json"))


def test_a_killed_runs_recall_doesnt_land_after_its_recovery():
    with a_recall_that_must_not_last("shell", "--journal=journal") as tool:
        kill([tool.pid, *children(tool.pid)])
        tool.wait()
        recovery = start("--recover", "--journal=journal")
        time.sleep(1.5)
        release()
        expect(recovery, 0, REVERTED)


def test_whatever_dies_with_the_tool_a_recovery_is_refused_or_final():
    for wrapper in WRAPPERS:
        for kills_own, kills_others in itertools.product([False, True], repeat=2):
            with a_recall_that_must_not_last(wrapper, "--journal=journal") as tool:
                own, others = watchers(tool)
                kill([tool.pid] + [own] * kills_own + others * kills_others)
                tool.wait()
                if kills_own:
                    sent = read("requests")
                    recovery = start("--recover", "--journal=journal", timeout="300ms")
                    expect(recovery, 4, "", RUNNING)
                    expect(start("--undo", "--journal=journal"), 4, "", UNFINISHED)
                    assert read("requests") == sent
                    release()
                expect(start("--recover", "--journal=journal"), 0, REVERTED)


def test_a_recall_doesnt_land_after_a_live_runs_reverts():
    with a_recall_that_must_not_last("shell") as tool:
        kill([watchers(tool)[0]])
        expect(tool, 1, "", f"monitor: {KILLED}{REVERTED}")


def test_whatever_dies_under_a_live_run_its_reverts_are_final():
    for wrapper, options in zip(WRAPPERS, itertools.cycle([[], ["--journal=journal"]])):
        for victims in ["wrapper", "watcher", "watcher and wrapper", "every watcher"]:
            with a_recall_that_must_not_last(wrapper, *options) as tool:
                own, others = watchers(tool)
                kill(
                    [own] * ("watcher" in victims)
                    + children(own) * ("wrapper" in victims)
                    + others * ("every" in victims)
                )
                exit_code, _, report = result(tool)
                assert exit_code == 1 and report.endswith(REVERTED), report
                assert f"monitor: {KILLED}" in report, report


def test_a_child_that_the_tool_was_started_with_is_left_alone():
    with open("crash", "w") as file:
        file.write("#!/bin/sh\nexit 70\n")
    os.chmod("crash", 0o755)
    with_child = ["bash", "-c", 'exec "$@" 2> >(cat)', "bash"]
    exit_code, output, _ = result(launch(f"{DEMO}/show.json", bridge="./crash", through=with_child))
    assert exit_code == 1 and output.endswith(UNCHANGED), (exit_code, output)


def test_a_leftover_that_has_exited_holds_up_no_recovery():
    """This script adopts the leftovers, and never collects them."""
    set_adopts_orphans(True)
    test_a_killed_runs_recall_doesnt_land_after_its_recovery()
    set_adopts_orphans(False)


main(globals())
