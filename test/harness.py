"""What the scripts beside this file share, to run the built program, $PROGRAM."""
import contextlib
import os
import re
import subprocess
import sys
import time

DESKS = ["foh", "monitor", "broadcast"]
SCRIPT = os.path.abspath(sys.argv[0])

CONFIRMED = "All three desks confirmed the snapshot.\n"
UNDONE = "All three desks confirmed the undo.\n"
REVERTED = "All three desks were reverted.\n"
UNCHANGED = "No desk was changed.\n"
CANCELED = f"The recall was canceled.\n{UNCHANGED}"
UNFINISHED = "The last recall is unfinished. Run with --recover.\n"
RUNNING = "Another recall is running.\n"
NO_JOURNAL = "There is no journal in that folder.\n"
LOCKED = 'failed: the desk rejected it: "locked"\n'

# In the build that the tests get, Stet's runtime logs this when it kills a helper.
NOTICE = "Exec: a child started with group: :tree exited, and the processes that it left running"


def launch(*words, bridge=SCRIPT, timeout="60s", through=(), to_files=False, **options):
    """Starts the tool with one bridge for every desk, by way of the command `through` if given.

    Its output goes to pipes, so `result` also waits for any process that it leaves behind. A test
    that means to leave one asks for files. The other options are Popen's.
    """
    bridges = [f"--{desk}={bridge}" for desk in DESKS]
    command = [*through, os.environ["PROGRAM"], *words, f"--timeout={timeout}", *bridges]
    if to_files:
        with open("out", "w") as out, open("err", "w") as err:
            return subprocess.Popen(command, stdout=out, stderr=err, **options)
    pipe = subprocess.PIPE
    return subprocess.Popen(command, stdout=pipe, stderr=pipe, text=True, **options)


def result(tool):
    """Waits for the tool, and returns its exit code, its output and its errors."""
    try:
        stdout, stderr = tool.communicate(timeout=90)
    finally:
        tool.kill()
    if stdout is None:
        return tool.returncode, read("out"), read("err")
    report = "".join(line for line in stderr.splitlines(True) if not line.startswith(NOTICE))
    return tool.returncode, stdout, report


def expect(tool, exit_code, stdout="", stderr=""):
    ran = result(tool)
    assert ran == (exit_code, stdout, stderr), (os.getcwd(), tool.args, ran)


def wait_until(condition):
    deadline = time.monotonic() + 60
    while not condition():
        assert time.monotonic() < deadline
        time.sleep(0.01)


def read(path):
    with open(path) as file:
        return file.read()


def main(script):
    """Takes a script's globals. Given a desk's name, this plays the script's `bridge`.

    Otherwise it runs each of the script's `test_` functions, in an empty folder.
    """
    if len(sys.argv) > 1:
        return script["bridge"](sys.argv[1])
    tests = [name for name in script if name.startswith("test_")]
    written = re.findall(r"^def (test_\w+)", read(SCRIPT), re.MULTILINE)
    assert tests == written, "a test has another's name, or comes after the call of main"
    for name in tests:
        os.mkdir(name)
        with contextlib.chdir(name):
            script[name]()
