# Linked Console Recall

Recalls one snapshot on the front-of-house, monitor and broadcast desks. It starts a bridge program
for each, reads all three states, and then sends each desk its part. A shared preamp's gain comes
only from the desk that owns it. If a desk rejects the recall, its bridge crashes or it times out,
every desk is sent the state that it had before, and the report says which desk failed and why.

## Try it

`stet build` writes tmp/main. demo/bridge.py, which needs Python 3, plays desks that live in a file.

    export STAGE=tmp/stage.json
    cp demo/soundcheck.json $STAGE
    bridges="--foh demo/bridge.py --monitor demo/bridge.py --broadcast demo/bridge.py"
    FAIL=monitor:reject tmp/main demo/show.json $bridges
    # monitor: recall failed: the desk rejected it: "the surface is locked"
    # All three desks were reverted.
    tmp/main demo/show.json $bridges
    # All three desks confirmed the snapshot.

`--timeout 2s` sets how long a bridge has for each answer, including its start. The default is 5s.

| Exit code | Meaning |
|-|-|
| 0 | All three desks confirmed the snapshot. |
| 1 | The recall failed. Either no desk was changed, or all three confirmed their reverts. |
| 2 | The command line or the snapshot is wrong, or can't be read. No bridge was started. |
| 3 | The recall failed and a desk didn't confirm its revert, so check that desk by hand. |
| Any other | The tool itself crashed or was killed, so check every desk by hand. |

A recall's exit code is the same even if its report can't be written.

Run one recall at a time. The captured states are only in memory, so nothing is reverted if the tool
itself gets SIGKILL or loses power.

## A snapshot

See [demo/show.json](demo/show.json). `owners` gives each shared preamp's desk, and `desks` has a
section for each of `foh`, `monitor` and `broadcast`. A section's `gains` are numbers, for shared
preamps only. Its `controls` are everything else, with any names and JSON values that the bridge
understands. Whatever a section leaves out stays as it is.

## A bridge

A bridge is run with its desk's name as its one argument. It reads a line of JSON for each request,
writes one line in answer, and exits when its input ends. Anything else goes to standard error.

| Request | Answer |
|-|-|
| `{"type":"read"}` | `{"type":"state","gains":{…},"controls":{…}}` |
| `{"type":"recall","gains":{…},"controls":{…}}` | `{"type":"recalled"}`, once the desk has applied it |
| `{"type":"revert","gains":{…},"controls":{…}}` | `{"type":"reverted"}`, once the desk has applied it |
| Any of those | `{"type":"rejected","reason":"…"}` |

A bridge that crashes, times out or writes anything else is killed, and a new one is started for the
revert. So a bridge's first request may be a revert.

## What's proved

These hold of the requests that the recall logic makes, whatever answers it gets:

- A desk is sent only its own section's controls, and its own section's gains for the preamps that it
  owns. No two desks are recalled with a gain for the same preamp, and a snapshot is only accepted if
  each preamp's owner has a gain for it.
- No recall is sent until all three states are captured, and it sets nothing that its desk's state
  lacks.
- Either all three desks confirm, or no recall is sent, or all three are sent a revert.
- A revert holds exactly what was read from that desk before any recall, and no recall follows it.
- A desk counts as recalled or restored only if a confirmation came after that request. The exit code
  that's chosen is 0 just for a confirmed recall, and 3 just for a revert that wasn't confirmed.

The rest is only tested: that valid snapshots are accepted and healthy desks are recalled, reading
and writing JSON, running the bridges and matching their answers to requests, timeouts, signals, the
report's words and the command that joins these up. The tests use simulated desks, and the demo
bridge with 100,000 controls a desk.
No real desk has been tried, and a bridge's confirmation is taken on trust.
