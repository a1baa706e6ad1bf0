#!/usr/bin/env python3
"""A bridge to a pretend desk, which is named by the first argument.

The file that STAGE names holds the stage box's gains and each desk's controls.
FAIL makes one desk go wrong just after it applies a recall: FAIL=monitor:reject,
FAIL=foh:crash or FAIL=broadcast:hang.
"""
import fcntl
import json
import os
import sys
import time

desk = sys.argv[1]
failing_desk, _, mishap = os.environ.get("FAIL", "").partition(":")


def apply(request):
    """Makes the request's changes, if it has any, and returns the stage."""
    with open(os.environ["STAGE"], "r+") as file:
        fcntl.flock(file, fcntl.LOCK_EX)
        stage = json.load(file)
        if request["type"] != "read":
            stage["gains"].update(request["gains"])
            stage[desk].update(request["controls"])
            file.seek(0)
            file.write(json.dumps(stage, indent=2) + "\n")
            file.truncate()
        return stage


def answer(request):
    stage = apply(request)
    if request["type"] == "read":
        return {"type": "state", "gains": stage["gains"], "controls": stage[desk]}
    if request["type"] == "revert":
        return {"type": "reverted"}
    if desk == failing_desk:
        if mishap == "reject":
            return {"type": "rejected", "reason": "the surface is locked"}
        if mishap == "crash":
            sys.exit(70)
        if mishap == "hang":
            time.sleep(600)
    return {"type": "recalled"}


for line in sys.stdin:
    request = json.loads(line)
    print(json.dumps({**answer(request), "id": request["id"]}), flush=True)
