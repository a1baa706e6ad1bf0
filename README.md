# Linked Console Recall

At a concert, the front-of-house, monitor and broadcast mixing desks share the preamps on stage.
This command recalls a snapshot of a show's settings on all three desks, or on none of them.

It reaches each desk through a *bridge*, which is a program that speaks that desk's control
messages. It first reads the state of all three desks, and then sends each its part of the snapshot.
If a desk rejects its part, its bridge crashes or it times out, every desk is *reverted* to the
state that was read, and the report says which desk failed and why. With a *journal*, you can also
undo recalls, and recover the desks if the tool itself is killed.

## A snapshot

A snapshot is a JSON file, such as [demo/show.json](demo/show.json):

```json
{
  "owners": {"vocal": "foh", "kick": "monitor"},
  "desks": {
    "foh": {
      "gains": {"vocal": 31.5, "kick": 11},
      "controls": {"vocal/fader": -3, "vocal/mute": false}
    },
    "monitor": {"gains": {"vocal": 40, "kick": 12}, "controls": {"wedge1/vocal": -6}},
    "broadcast": {"gains": {"vocal": 25}, "controls": {"vocal/fader": 0}}
  }
}
```

`owners` says which desk owns each shared preamp, and a preamp's gain comes only from that desk's
section. So here the vocal gets 31.5 and the kick gets 12. A snapshot is refused if a gain has no
owner, or an owner has no gain. A section's `controls` are everything else, with any names and JSON
values that the bridge understands. Whatever a section leaves out stays as it is.

## Recalling a snapshot

These examples run in order, in sh or bash, from the project's folder. They use demo/bridge.py,
which needs Python 3, and plays three desks that live in the file that STAGE names. Build the tool
with `stet build`, which writes tmp/main, and set the stage:

```sh
export STAGE=tmp/stage.json
cp demo/soundcheck.json $STAGE
bridges="--foh demo/bridge.py --monitor demo/bridge.py --broadcast demo/bridge.py"
```

Now recall the snapshot. The first time, FAIL makes the pretend monitor desk reject it.

```sh
FAIL=monitor:reject tmp/main demo/show.json $bridges
# monitor: recall failed: the desk rejected it: "the surface is locked"
# All three desks were reverted.
tmp/main demo/show.json $bridges
# All three desks confirmed the snapshot.
```

A bridge has 5 seconds for each answer, including its start, and `--timeout 2s` changes that. No
desk is changed if the snapshot would set something that its desk didn't report, since a revert
couldn't put that back. Ctrl-C cancels the run until the first recall is sent, and is then ignored.

## Undoing a recall

Give a recall `--journal FOLDER`, and it keeps there what's needed to undo it. A recall or an undo
makes the folder if it's missing.

```sh
cp demo/soundcheck.json $STAGE
tmp/main demo/show.json --journal tmp/journal $bridges
# All three desks confirmed the snapshot.
tmp/main --undo --journal tmp/journal $bridges
# All three desks confirmed the undo.
```

`--undo` takes back the latest confirmed recall, and each further undo takes back the one before, up
to ten. It recalls just the settings that the recall set, at the values that were read before it,
and sends a gain through its owner alone. In every other way it's a recall. There's no redo.

`--undo --steps N` takes back the latest N together, from 1 to 10. Each desk is read once and sent
one recall, which leaves things as N single undos would, so no scene in between is heard. If it
isn't confirmed, all N can still be undone. With fewer left, it says how many and undoes none.

## Recovering after a crash

With a journal, the desks' states are saved before the first recall is sent, safe from a power cut.
If they can't be saved, no recall is sent. The run is then *unfinished* until every desk confirms
its recall, or every desk confirms its revert, or the run is canceled. Recalls and undos are refused
after an unfinished run, until `--recover` has put the desks back. Here the tool is killed halfway:

```sh
FAIL=broadcast:hang timeout --foreground -s KILL 2 \
  tmp/main demo/show.json --journal tmp/journal $bridges
tmp/main demo/show.json --journal tmp/journal $bridges
# The last recall is unfinished. Run with --recover.
tmp/main --recover --journal tmp/journal $bridges
# All three desks were reverted.
```

A recovery reads no state. It sends each desk its saved one, less any gain that the desk doesn't
own. After an exit code of 3, it only goes to the desks that were named to check. To go on without
recovering, or after `the journal is damaged`, delete the journal's folder.

One run uses a journal at a time. Without one, take care to run one recall at a time, since two at
once can both succeed and leave the desks on different snapshots. Nothing is reverted then if the
tool crashes, is killed or loses power, because the states are only in its memory.

## Exit codes

| Code | Meaning |
|-|-|
| 0 | All three desks confirmed the snapshot or the undo, or there's nothing left to recover. |
| 1 | The recall failed or was canceled. Either no desk was changed, or all three confirmed their reverts. |
| 2 | The command line, the snapshot or the journal is wrong or can't be read, `--recover` found no journal, or too few recalls are left to undo. No bridge was started. |
| 3 | A desk didn't confirm its revert, or a leftover process may yet change it. Check that desk by hand, or run `--recover`. |
| 4 | Another run is using the journal, a killed run's bridge is still there, or the last run is unfinished. No bridge was started. |
| Any other | The tool itself crashed or was killed. Run `--recover`, or without a journal check every desk by hand. |

The exit code is the same even if the report can't be written.

## Writing a bridge

A bridge is run with its desk's name as its one argument. It reads a line of JSON for each request,
writes one line in answer, and exits when its input ends. Its messages for people go to standard
error.

| Request | Answer |
|-|-|
| `{"type":"read","id":1}` | `{"type":"state","id":1,"gains":{…},"controls":{…}}` |
| `{"type":"recall","id":4,"gains":{…},"controls":{…}}` | `{"type":"recalled","id":4}`, once the desk has applied it |
| `{"type":"revert","id":7,"gains":{…},"controls":{…}}` | `{"type":"reverted","id":7}`, once the desk has applied it |
| Any of those | `{"type":"rejected","id":…,"reason":"…"}` |

Each request's `id` is a positive whole number that no other request in the run has. Members may
come in any order. The answer is the first line that's a JSON object with that id, and it's a bad
answer if it isn't one that the table gives for the request. It stands even if a later line
contradicts it. Every other line is dropped. If a request times out after that, the report says
`it timed out, and no line had the request's id`.

While a state is awaited, any line over 64 MiB, with its line break, is a bad answer as soon as it
passes that size. For a recall or a revert the limit is 1 MiB.

A bridge that crashes, times out or gives a bad answer is killed, with every process that it
started, and a new one is started for the revert. So a bridge's first request may be a revert. The
reverts go out once every desk has answered its recall or failed.

A revert holds the state that its desk reported. But if the states give a preamp different gains,
only its owner's revert holds that gain, and none does if the snapshot gives it no owner. Gains are
compared as written, so 20 and 20.0 differ. Differing readings never stop a recall.

## What's proved, and what's only tested

No real desk has been tried, and a bridge's confirmation is taken on trust. These rules are proved,
whatever the bridges answer:

- **Gains.** A snapshot is only accepted if each gain has an owner and each owner has a gain. A
  desk's recall holds just its own controls and the gains that it owns.
- **All or nothing.** No recall is sent until all three states have been read. Then either all three
  desks confirm, or all three are sent a revert. A run that ends as canceled has sent neither.
- **Reverts.** A failed recall's revert holds exactly what was read from that desk, less any gain
  that the desks disagree on and that it doesn't own. No recall is still awaited, and none follows.
- **Answers.** A desk only counts as recalled or restored if it confirmed that request. Only the
  first line that's found to have the request's id can do that, and not after a timeout.
- **Blame.** A failed run blames just the desks that failed, each for its own fault. After a recall,
  the exit code that's chosen is 0 just if it was confirmed, and 3 just if a revert wasn't.
- **The journal.** No recall is sent until the states are recorded, and the journal only counts them
  as recorded after a durable save. No recall or undo starts if the journal shows an unfinished run.
- **Undo.** An undo is made of just what its recall set, at the values that were read before it.
  `--steps N` sets just what N single undos would end on.
- **Recovery.** It reverts just the unfinished run's desks, to their saved controls and the gains
  that they own, and only once a look for leftovers has found none. It only chooses exit code 0 if
  it has read a journal and every revert that it sent was confirmed.
- **The restart** (see Signals). It runs only /usr/bin/env, and gives it this same program with its
  own arguments, or with `--help` for a trial. That env then runs just that is only tested.

The proofs are about the tool's decisions. They don't say that a run starts or finishes, or that it
can't crash. `stet prove --list-claims` lists them in full. What joins them to the world is only
tested:

- Reading and writing JSON, finding a line's id, and passing each request and answer between the
  tool and the right bridge.
- When a timeout comes, the second try of a revert, signals, and the report's words.
- Killing bridges, and finding and ending their leftovers.
- That a run with `--journal` enters its states and its end there, that they're read back unchanged,
  that damage is noticed, that the lock keeps other runs out, and what a kill or a power cut leaves.

The tests in src/ run the whole command against simulated desks, with planned and generated faults.
The scripts in test/ run the built tool with real processes and a real disk, and with 100,000
controls a desk. A leftover that can't be killed is only simulated.

One rule is checked as the tool runs. The limits in package.stet refuse any file but the snapshot,
the journal's folder and /proc, and any program but the three bridges and /usr/bin/env.

## Rare cases

### A journal that's missing or can't be saved

A folder holds no journal until a recall's states have been saved there. Without one, `--recover`
says `There is no journal in that folder.`, exits 2 and makes nothing.

If the journal can't be brought up to date at the end of a run, standard error says so, and the exit
code still tells of the desks. After a confirmed recall or undo it adds `If the next run asks for
--recover, that takes this scene back. To keep it, delete the journal's folder.`

### Signals

Until the first recall is sent, Ctrl-C (SIGINT) or SIGTERM cancels the run. The bridges are killed,
and the report names any desk that had already failed and ends with `The recall was canceled.` and
`No desk was changed.` From then on both are ignored, as they are throughout a recovery. Ctrl-Z and
every other signal that can be caught are ignored from the moment that the snapshot is accepted.

To ignore SIGTTIN, SIGTTOU, SIGABRT, SIGTRAP, SIGILL, SIGBUS, SIGFPE, SIGSEGV, SIGSYS and SIGSTKFLT,
the tool restarts itself through `/usr/bin/env --block-signal`, from GNU coreutils 8.31 or later. If
env lacks that option, the tool's path has `=` in it or RECALL_NO_RESTART is set, it can't ignore
those ten, and they act as follows:

- SIGTTIN or SIGTTOU suspends it, as SIGSTOP always does, and the desks stay as they are, perhaps
  half recalled. Resume it with `fg` or `kill -CONT`, and it finishes. Keep it in the foreground to
  avoid that.
- The other eight end it with no revert, as SIGKILL always does. Run `--recover`, or without a
  journal check every desk by hand.

### Leftover processes

Each bridge runs under a watcher, a child of the tool that ends all of the bridge's processes when
the bridge or the tool ends. If a watcher gets SIGKILL, as from killing all that `pidof` gives for
the tool's path, those processes are left over, and one may yet apply its recall.

A run that's still alive kills its own leftovers before it sends the reverts. If one is still there
after a timeout, it sends every revert all the same, but exits 3 and names that desk. Only Linux
passes leftovers to the tool, so elsewhere it does that whenever a bridge ends by SIGKILL.

`--recover` waits up to one timeout for the leftovers of the journal's earlier runs. If any is still
there, it sends nothing and exits 4 with `Another recall is running.` Try again, or find the bridge
with `ps` and kill it first. It knows a leftover by either of two marks that the leftover inherits:

- Descriptor 10 holds a lock on bridges.lock in the journal's folder.
- The limit on file size (`ulimit -f`) is a number over 2 EiB, which is looked for in /proc. This
  mark isn't set if the tool has a limit of its own.

## Known limits

- A signal in a run's last half millisecond can replace its exit code. The desks and the journal
  are still right.
- `--steps N` is refused where single undos work, if a later cue hides a control that an earlier one
  set. Undo those cues one at a time.
- A state that isn't quite JSON, as with `-Infinity`, is reported as `no line had the request's id`.
- A journal doesn't know its desks, so an undo or a recovery goes to whichever bridges you name.
  Deleting its folder during a run lets two runs overlap.
- With `stty tostop`, a bridge that writes to standard error fails.
- A recall can still land late from a process that the tool can't notice. There are three kinds:
  - A killed run's leftover has neither mark, because it lacks the descriptor and has another file
    size limit too. Where there's no /proc, lacking the descriptor is enough. Builds from before the
    marks set neither.
  - A killed run had no journal, or its folder has been deleted.
  - A bridge hands its work to something that it didn't start, such as a service or another machine.
