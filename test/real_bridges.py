#!/usr/bin/env python3
"""Runs the built program, $PROGRAM, against bridges that misuse real pipes and processes.

This file is the bridge too, when it's given a desk's name. The variable FOH says what that desk's
bridge does, and the other two behave.
"""
import json
import os
import select
import subprocess
import sys
import time

DESKS = ["foh", "monitor", "broadcast"]
CONFIRMED = "All three desks confirmed the snapshot.\n"
REVERTED = "All three desks were reverted.\n"
RECALLED = '{"type":"recalled"}'
REJECTED = '{"type":"rejected","reason":"locked"}'


def controls(count):
    return {f"channel/{i}": 1 for i in range(count)}


def say(line):
    print(line, flush=True)


def bridge(desk):
    plan = json.loads(os.environ["FOH"]) if desk == "foh" else {}
    for line in sys.stdin:
        kind = json.loads(line)["type"]
        if kind == "read":
            say(json.dumps({"type": "state", "controls": controls(plan.get("controls", 0))}))
            if "stray" in plan:
                write_stray(plan)
        elif kind == "revert":
            say('{"type":"reverted"}')
        else:
            say(plan.get("recall", RECALLED))


def write_stray(plan):
    """The recall is more than a pipe holds, so it can't have been sent before this returns."""
    if plan["waits_for_recall"]:
        select.select([sys.stdin], [], [])
    time.sleep(0.003)
    say(plan["stray"])


def expect(plan, exit_code, stdout, stderr):
    foh = {"controls": controls(plan.get("controls", 0))}
    with open("show.json", "w") as file:
        json.dump({"owners": {}, "desks": {"foh": foh, "monitor": {}, "broadcast": {}}}, file)
    options = [f"--{desk}={os.path.abspath(__file__)}" for desk in DESKS]
    ran = subprocess.run(
        [os.environ["PROGRAM"], "show.json", "--timeout=60s", *options],
        env={**os.environ, "FOH": json.dumps(plan)},
        capture_output=True,
        text=True,
    )
    assert (ran.returncode, ran.stdout, ran.stderr) == (exit_code, stdout, stderr), (plan, ran)


def test_stray_lines_are_dropped():
    refusal = 'foh: recall failed: the desk rejected it: "locked"\n'
    for waits_for_recall in [False, True]:
        plan = {"controls": 100_000, "waits_for_recall": waits_for_recall}
        expect({**plan, "stray": "ready"}, 0, CONFIRMED, "")
        expect({**plan, "stray": RECALLED, "recall": REJECTED}, 1, "", refusal + REVERTED)


if len(sys.argv) > 1:
    bridge(sys.argv[1])
else:
    test_stray_lines_are_dropped()
