#!/usr/bin/env python3
"""Runs the built program, $PROGRAM, against bridges that misuse real pipes and processes.

This file is the bridge too, when it's given a desk's name. The variable FOH says what that desk's
bridge does, and the other two behave.
"""
import fcntl
import json
import os
import select
import shutil
import signal
import subprocess
import sys
import threading
import time

from harness import CANCELED, CONFIRMED, LOCKED, REVERTED, UNCHANGED, expect, launch, main

REFUSAL = f"foh: recall {LOCKED}"
NO_ID = "it timed out, and no line had the request's id\n"
RECALLED = '{"type":"recalled"}'
REJECTED = '{"type":"rejected","reason":"locked"}'


def controls(count):
    return {f"channel/{i}": 1 for i in range(count)}


def say(line):
    sys.stdout.buffer.write(f"{line}\n".encode())  # In one piece, since a thread may write too.
    sys.stdout.buffer.flush()


def answer(request, line, size=0):
    """Adds the request's id to the line, and pads it to `size` bytes with its line break."""
    say(f'{line[:-1]},"id":{request["id"]}}}'.rjust(size - 1))


def bridge(desk):
    plan = json.loads(os.environ["FOH"]) if desk == "foh" else {}
    for line in sys.stdin:
        request = json.loads(line)
        kind = request["type"]
        if kind == "read":
            if "copies_command" in plan:
                shutil.copyfile(f"/proc/{os.environ['TOOL']}/cmdline", "command")
            if "stalls_tool" in plan:
                stall_tool(plan["stalls_tool"])
            if "cancels" in plan:
                cancel(plan["cancels"])
            if "floods" in plan:
                flood(plan["floods"])
            state = {"type": "state", "controls": controls(plan.get("controls", 0))}
            answer(request, json.dumps(state), plan.get("state_size", 0))
            if "stray" in plan:
                write_stray(plan)
            if "chatter" in plan:
                threading.Thread(target=chatter, args=[plan["chatter"]], daemon=True).start()
        elif kind == "revert":
            answer(request, REJECTED if is_helper_alive() else '{"type":"reverted"}')
        else:
            recall(request, plan)


def recall(request, plan):
    if plan.get("starts_helper"):
        start_helper()
    for number in plan.get("signals", []):
        os.killpg(int(os.environ["TOOL"]), number)
    match plan.get("recall", RECALLED):
        case "crash":
            sys.exit(70)
        case "segfault":
            os.kill(os.getpid(), signal.SIGSEGV)
        case "hang":
            time.sleep(60)
        case line:
            answer(request, line)


def stall_tool(seconds):
    """Keeps the tool from reading for a while, as a huge state or a busy machine does."""
    tool = int(os.environ["TOOL"])
    time.sleep(0.2)  # By now it's waiting for the answer.
    os.kill(tool, signal.SIGSTOP)
    subprocess.Popen(f"sleep {seconds}; kill -CONT {tool}", shell=True)


def cancel(number):
    """Signals the tool as a terminal would, twice, and never answers."""
    start_helper()
    for _ in range(2):
        os.killpg(int(os.environ["TOOL"]), number)
    time.sleep(120)


def start_helper():
    """Leaves an orphan outside the bridge's process group, which holds a lock while it lives."""
    with open("helper.lock", "w") as lock:
        fcntl.flock(lock, fcntl.LOCK_EX)
        subprocess.run(
            "sleep 60 > /dev/null 2>&1 &",
            shell=True,
            check=True,
            start_new_session=True,
            pass_fds=[lock.fileno()],
        )
    assert is_helper_alive()


def is_helper_alive():
    with open("helper.lock", "w") as lock:
        try:
            fcntl.flock(lock, fcntl.LOCK_SH | fcntl.LOCK_NB)
        except BlockingIOError:
            return True
    return False


def write_stray(plan):
    if plan["waits_for_recall"]:
        select.select([sys.stdin], [], [])
    time.sleep(0.2 if plan["waits_for_recall"] else plan.get("delay", 0.003))
    say(plan["stray"])


def chatter(line):
    while True:
        os.write(1, f"{line}\n".encode())
        time.sleep(0.002)


def flood(ending):
    """Writes JSON lists, which are quick to send and slow to search for an id."""
    data = b"[" + b"1," * (30 << 20) + b"1]" + ending.encode()
    while True:
        sys.stdout.buffer.write(data)


def start(plan, *words, **options):
    foh = {"controls": controls(plan.get("controls", 0))}
    with open("show.json", "w") as file:
        json.dump({"owners": {}, "desks": {"foh": foh, "monitor": {}, "broadcast": {}}}, file)
    with_plan = ["env", f"FOH={json.dumps(plan)}", "sh", "-c", 'TOOL=$$ exec "$@"', "sh"]
    # It has its own group, as a shell's job does. Ctrl-Z can't suspend a session's leader.
    return launch("show.json", *words, through=with_plan, process_group=0, **options)


def test_stray_lines_are_dropped():
    for waits_for_recall in [False, True]:
        plan = {"controls": 100_000, "waits_for_recall": waits_for_recall}
        expect(start({**plan, "stray": "ready"}), 0, CONFIRMED)
        expect(start({**plan, "stray": RECALLED, "recall": REJECTED}), 1, "", REFUSAL + REVERTED)


def test_a_stray_line_is_no_answer_even_after_the_request():
    plan = {"waits_for_recall": False, "delay": 0.02}
    expect(start({**plan, "stray": RECALLED, "recall": REJECTED}), 1, "", REFUSAL + REVERTED)
    expect(start({**plan, "stray": "ready"}), 0, CONFIRMED)
    expect(start({"chatter": "meter"}), 0, CONFIRMED)
    report = f"foh: recall failed: {NO_ID}{REVERTED}"
    expect(start({"chatter": RECALLED, "recall": "hang"}, timeout="3s"), 1, "", report)


def test_huge_stray_lines_dont_put_off_a_timeout():
    began = time.monotonic()
    expect(start({"floods": "\n"}, timeout="5s"), 1, "", f"foh: capture failed: {NO_ID}{UNCHANGED}")
    assert time.monotonic() - began < 10


def test_a_state_over_64_mib_is_a_bad_answer():
    report = f"foh: capture failed: its bridge gave a bad answer: the line is too long\n{UNCHANGED}"
    expect(start({"floods": ""}, timeout="5s"), 1, "", report)
    expect(start({"state_size": (64 << 20) + 1}), 1, "", report)
    expect(start({"state_size": 64 << 20}), 0, CONFIRMED)


def test_a_helper_is_gone_before_any_revert():
    """It could apply the recall afterward. Every bridge rejects a revert while it lives."""
    for mishap, reason in [
        ("crash", "its bridge exited with code 70"),
        ("hang", "it timed out"),
        ('{"type":"reverted"}', "its bridge gave a bad answer: it's the answer to another request"),
    ]:
        report = f"foh: recall failed: {reason}\n{REVERTED}"
        expect(start({"starts_helper": True, "recall": mishap}, timeout="5s"), 1, "", report)


def test_a_helper_is_gone_at_the_end():
    expect(start({"starts_helper": True}), 0, CONFIRMED)
    assert not is_helper_alive()


def test_signals_stop_neither_the_tool_nor_a_bridge():
    signals = sorted(signal.valid_signals() - {signal.SIGKILL, signal.SIGSTOP})
    signals.sort(key=lambda number: number != signal.SIGCONT)  # First, or it would undo a stop.
    expect(start({"signals": signals}), 0, CONFIRMED)
    expect(start({"signals": signals, "recall": REJECTED}), 1, "", REFUSAL + REVERTED)
    crash = "foh: recall failed: its bridge exited with code 70\n"
    expect(start({"signals": signals, "recall": "crash"}), 1, "", crash + REVERTED)


def test_env_restarts_this_program_with_its_own_arguments():
    odd = os.fsdecode(b"--journal=a b=$HOME '\\ \xff")
    tool = start({"copies_command": True}, odd)
    expect(tool, 0, CONFIRMED)
    program = os.environ["PROGRAM"]
    words = [os.path.realpath(program), *tool.args[tool.args.index(program) + 1 :]]
    with open("command", "rb") as file:
        assert file.read().split(b"\0")[:-1] == list(map(os.fsencode, words))


def test_job_control_doesnt_suspend_a_recall():
    for number in [signal.SIGTTIN, signal.SIGTTOU]:
        expect(start({"signals": [number], "recall": REJECTED}), 1, "", REFUSAL + REVERTED)


def test_a_bridge_can_still_die_of_a_signal_that_the_tool_blocks():
    report = f"foh: recall failed: its bridge was killed by signal 11\n{REVERTED}"
    expect(start({"recall": "segfault"}), 1, "", report)


def test_a_cancel_kills_the_bridges_at_once():
    for number in [signal.SIGINT, signal.SIGTERM]:
        expect(start({"cancels": number}, timeout="120s"), 1, "", CANCELED)
        assert not is_helper_alive()


def test_a_bridge_isnt_blamed_for_the_tools_own_delay():
    for count in [0, 100_000]:  # The second state is more than a pipe holds.
        expect(start({"stalls_tool": 4, "controls": count}, timeout="3s"), 0, CONFIRMED)


main(globals())
