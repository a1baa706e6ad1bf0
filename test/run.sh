#!/bin/sh
# Tests the output and exit codes of the built program, $PROGRAM. It runs in an empty folder.
set -eu

# Runs a command, saves what it prints in the files out and err, and checks its exit code.
expect_exit() {
  expected_code=$1
  shift
  code=0
  "$@" > out 2> err || code=$?
  if [ "$code" != "$expected_code" ]; then
    echo "$*: expected exit code $expected_code, but got $code: $(cat err)"
    exit 1
  fi
}

expect_text() {
  grep -qF -- "$2" "$1" || { echo "expected '$2' in $1, but got: $(cat "$1")"; exit 1; }
}

demo=$(dirname "$0")/../demo
bridge=$demo/bridge.py
export STAGE=stage.json

recall() { "$PROGRAM" "$@" --foh "$bridge" --monitor "$bridge" --broadcast "$bridge"; }

cp "$demo/soundcheck.json" stage.json
expect_exit 0 recall "$demo/show.json"
expect_text out 'All three desks confirmed the snapshot.'
expect_text stage.json '"vocal": 31.5'
expect_text stage.json '"kick": 12'

# The restart loses no input, and is left out where env can't run the tool.
expect_exit 0 recall /dev/stdin < "$demo/show.json"
cat "$demo/show.json" | expect_exit 0 recall /dev/fd/5 5<&0 < /dev/null
cp "$PROGRAM" a=b
(PROGRAM=./a=b; expect_exit 0 recall "$demo/show.json")
expect_text out 'All three desks confirmed the snapshot.'

# Env would take that path for a variable, and run the first argument.
printf '#!/bin/sh\ntouch ran\n' > script
chmod +x script
(PROGRAM=./a=b; expect_exit 2 recall ./script)
expect_text err 'recall: invalid snapshot: '
[ ! -e ran ]

# The exit code is about the desks, whatever becomes of the report.
full_output() { "$@" > /dev/full; }
closed_output() { "$@" >&-; }
full_errors() { "$@" 2> /dev/full; }
for lose in full_output closed_output; do
  expect_exit 0 "$lose" recall "$demo/show.json"
  expect_text err 'recall: standard output: '
  expect_text err 'All three desks confirmed the snapshot.'
done
expect_exit 0 full_errors full_output recall "$demo/show.json"
(export FAIL=monitor:reject; expect_exit 1 full_errors recall "$demo/show.json")

expect_revert() {
  cp "$demo/soundcheck.json" stage.json
  (export FAIL="$1"; expect_exit 1 recall "$demo/show.json" --timeout 3s)
  printf '%s\nAll three desks were reverted.\n' "$2" | diff - err
  diff "$demo/soundcheck.json" stage.json
}

expect_revert monitor:reject 'monitor: recall failed: the desk rejected it: "the surface is locked"'
expect_revert foh:crash 'foh: recall failed: its bridge exited with code 70'
expect_revert broadcast:hang 'broadcast: recall failed: it timed out'

# Far more than a pipe holds goes each way, and a revert still restores all of it.
python3 - <<'PYTHON'
import json
desks = ["foh", "monitor", "broadcast"]
def numbered(count, value): return {f"channel/{i}": value for i in range(count)}
stage = {"gains": numbered(1000, 1), **{desk: numbered(100_000, 2) for desk in desks}}
section = {"gains": numbered(1000, 3), "controls": numbered(100_000, 4)}
owners = {name: desks[i % 3] for i, name in enumerate(stage["gains"])}
with open("before.json", "w") as file: file.write(json.dumps(stage, indent=2) + "\n")
with open("large.json", "w") as file:
    json.dump({"owners": owners, "desks": {desk: section for desk in desks}}, file)
PYTHON
cp before.json stage.json
(export FAIL=foh:crash; expect_exit 1 recall large.json --timeout 60s)
expect_text err 'All three desks were reverted.'
cmp before.json stage.json

echo '{"owners": {}, "desks": {"foh": {}, "monitor": {}, "broadcast": {}}}' > empty.json
expect_exit 1 "$PROGRAM" empty.json --foh ./missing --monitor false --broadcast cat
expect_text err "foh: capture failed: its bridge couldn't be run"
expect_text err 'monitor: capture failed: its bridge exited with code 1'
expect_text err 'No desk was changed.'

expect_exit 0 "$PROGRAM" --help
expect_text out usage
