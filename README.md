# Linked Console Recall

Recalls one snapshot on the front-of-house, monitor and broadcast desks. It starts a bridge program
for each, reads all three states, and then sends each desk its part. A shared preamp's gain comes
only from the desk that owns it. If a desk rejects the recall, its bridge crashes or it times out,
every desk is sent the state that it had before, and the report says which desk failed and why.

## Try it

`stet build` writes tmp/main. demo/bridge.py, which needs Python 3, plays desks that live in a file.

    export STAGE=tmp/stage.json
    cp demo/soundcheck.json $STAGE
    bridges="--foh demo/bridge.py --monitor demo/bridge.py --broadcast demo/bridge.py"
    FAIL=monitor:reject tmp/main demo/show.json $bridges
    # monitor: recall failed: the desk rejected it: "the surface is locked"
    # All three desks were reverted.
    tmp/main demo/show.json $bridges
    # All three desks confirmed the snapshot.
    cp demo/soundcheck.json $STAGE
    tmp/main demo/show.json --journal tmp/journal $bridges
    tmp/main --undo --journal tmp/journal $bridges
    # All three desks confirmed the undo.

`--timeout 2s` sets how long a bridge has for each answer, including its start. The default is 5s.

| Exit code | Meaning |
|-|-|
| 0 | All three desks confirmed the snapshot or the undo, or there's nothing left to recover. |
| 1 | The recall failed or was canceled. Either no desk was changed, or all three confirmed their reverts. |
| 2 | The command line, the snapshot or the journal is wrong or can't be read, `--recover` found no journal, or too few recalls are left to undo. No bridge was started. |
| 3 | A desk didn't confirm its revert, or a leftover may yet change it, so check that desk by hand, or run `--recover`. |
| 4 | Another run is using the journal, a killed run's bridge is still there, or the last run is unfinished. No bridge was started. |
| Any other | The tool itself crashed or was killed. Run `--recover`, or without a journal check every desk by hand. |

A recall's exit code is the same even if its report can't be written.

Until the first recall is sent, Ctrl-C (SIGINT) or SIGTERM cancels the run. The bridges are killed,
and the report names any desk that had already failed and ends with `The recall was canceled.` and
`No desk was changed.` From then on both are ignored. Ctrl-Z and every other signal that can be
caught are ignored from the moment that the snapshot is accepted.

To ignore SIGTTIN, SIGTTOU, SIGABRT, SIGTRAP, SIGILL, SIGBUS, SIGFPE, SIGSEGV, SIGSYS and SIGSTKFLT,
the tool restarts itself through `/usr/bin/env --block-signal`, from GNU coreutils 8.31 or later. If
that lacks the option, the tool's path has `=` in it or RECALL_NO_RESTART is set, it can't ignore
those ten. Then:

- SIGTTIN or SIGTTOU suspends it, as SIGSTOP always does, and the desks stay as they are, perhaps
  half recalled. Resume it with `fg` or `kill -CONT`, and it finishes. Keep it in the foreground to
  avoid that.
- The other eight end it with no revert, as SIGKILL always does. Run `--recover`, or without a
  journal check every desk by hand.

Without a journal, run one recall at a time, since two at once can both succeed and leave the desks
on different snapshots. The captured states are then only in memory, so nothing is reverted if the
tool itself crashes, gets SIGKILL or loses power.

## The journal

`--journal FOLDER` keeps what's needed to undo and recover. A recall or an undo makes the folder if
it's missing. One run uses it at a time. With it, `--undo` or `--recover` may replace the snapshot.

The states are saved before the first recall is sent, safe from a power cut. If they can't be, no
recall is sent. The run is then *unfinished* until every desk has confirmed its recall, or every
desk its revert, or it's canceled. So a kill or exit 3 leaves it unfinished, and recalls and undos
are refused until it's recovered. To go on without that, or after `the journal is damaged`, delete
the folder. If the journal can't be brought up to date at the end of a run, standard error says so,
and the exit code still tells of the desks. After a confirmed recall or undo it adds `If the next
run asks for --recover, that takes this scene back. To keep it, delete the journal's folder.`

- **`--recover`** sends each desk its saved revert, less any gain that it doesn't own. It reads no
  state and ignores signals. After an exit 3, it only goes to the desks that were named to check.
  A folder holds no journal until a recall's states have been saved there. Without one, it says
  `There is no journal in that folder.`, exits 2 and makes nothing.
- **`--undo`** takes back the latest confirmed recall, and each further undo the one before, up to
  ten. It recalls just the settings that the recall set, at the values that were read before it, and
  a gain through its owner alone. In all else it's a recall. There's no redo.
- **`--undo --steps N`** takes back the latest N together, from 1 to 10. Each desk is read once and
  sent one recall, which leaves things as N single undos would, so no scene in between is heard. If
  it isn't confirmed, all N can still be undone. With fewer left, it says how many and undoes none.

## Leftover processes

Each bridge runs under a watcher, a child of the tool that ends all of the bridge's processes when
the bridge or the tool ends. If a watcher gets SIGKILL, as from killing all that `pidof` gives for
the tool's path, those processes are left over, and one may yet apply its recall.

**A run that's still alive** kills its own leftovers before it sends the reverts. If one is still
there after a timeout, it sends every revert all the same, but exits 3 and names that desk. Only
Linux passes leftovers to the tool, so elsewhere it does that whenever a bridge ends by SIGKILL.

**`--recover`** waits up to one timeout for the leftovers of the journal's earlier runs. If any is
still there, it sends nothing and exits 4 with `Another recall is running.` Try again, or find the
bridge with `ps` and kill it first. It knows a leftover by either of two marks that it inherits:

- Descriptor 10, which holds a lock on bridges.lock in the journal's folder.
- A limit on file size (`ulimit -f`) of over 2 EiB, which is looked for in /proc. It isn't set if
  the tool has a limit of its own.

**The limit.** A recall can still land late from these, which the tool can't notice:

- A killed run's leftover that has neither mark: it lacks the descriptor, and has another file size
  limit too. Where there's no /proc, lacking the descriptor is enough. Builds from before the marks
  set neither.
- A killed run's leftover, if that run had no journal or its folder has been deleted.
- Anything that a bridge hands its work to but didn't start, such as a service or another machine.

## A snapshot

See [demo/show.json](demo/show.json). `owners` gives each shared preamp's desk, and `desks` has a
section for each of `foh`, `monitor` and `broadcast`. A section's `gains` are numbers, for shared
preamps only. Its `controls` are everything else, with any names and JSON values that the bridge
understands. Whatever a section leaves out stays as it is.

## A bridge

A bridge is run with its desk's name as its one argument. It reads a line of JSON for each request,
writes one line in answer, and exits when its input ends. Its messages for people go to standard
error.

| Request | Answer |
|-|-|
| `{"type":"read","id":1}` | `{"type":"state","id":1,"gains":{…},"controls":{…}}` |
| `{"type":"recall","id":4,"gains":{…},"controls":{…}}` | `{"type":"recalled","id":4}`, once the desk has applied it |
| `{"type":"revert","id":7,"gains":{…},"controls":{…}}` | `{"type":"reverted","id":7}`, once the desk has applied it |
| Any of those | `{"type":"rejected","id":…,"reason":"…"}` |

Each request's `id` is a positive whole number that no other request in the run has. Members may
come in any order. The answer is the first line that's a JSON object with that id, and it's a bad
answer if it isn't one that the table gives for the request. It stands even if a later line
contradicts it, so `recalled` and then `rejected` is a confirmation. Every other line is dropped. If
a request times out after that, the report says `it timed out, and no line had the request's id`.

While a state is awaited, any line over 64 MiB, with its line break, is a bad answer as soon as it
passes that size. For a recall or a revert the limit is 1 MiB.

A bridge that crashes, times out or gives a bad answer is killed, and a new one is started for the
revert. So a bridge's first request may be a revert.

A revert holds the state that its desk reported. But if the states give a preamp different gains,
only its owner's revert holds that gain, and none does if the snapshot gives it no owner. Gains are
compared as written, so 20 and 20.0 differ. Differing readings never stop a recall.

## What's proved

**The snapshot.** One that decodes is accepted, unchanged, just if each preamp's owner has a gain
for it and each gain has an owner. Decoding the JSON is only tested.

**The recall.** These hold of the requests that the recall logic makes, whatever answers it gets:

- A desk's recall holds just its own section's controls, and that section's gains for the preamps
  that it owns. No two desks are recalled with a gain for the same preamp.
- No recall is sent until all three states are captured, and it sets nothing that its desk's state
  lacks.
- Either all three desks confirm, or no recall is sent, or all three are sent a revert. It only
  gives up if it's canceled, or a desk failed or didn't report something that it would set, or the
  states couldn't be saved.
- A run that's reported as canceled has sent no recall or revert. The last look for a cancel comes
  after the recalls are made ready and the states are saved, and none is sent if it finds one.
- A revert holds exactly what was read from that desk before any recall, less the gains that the
  states disagree on and that it doesn't own. So it never sends a preamp that has an owner any gain
  but the one that the owner reported.
- Every recall has been answered or has failed before any revert, and none follows.
- A desk counts as recalled or restored only if a confirmation came after that request.
- The outcome blames just the desks that failed, each with its own fault. For a revert, that's how
  its last try ended.

That the requests then reach the right bridges, with the same values, is only tested. So is turning
a signal into a cancel.

**A bridge's answer.** These hold of each request, whatever its bridge writes and however it ends:

- Its id is greater than that of every request before it.
- Its answer is the first line that's found to have that id, unless a line is too long before then.
  No other line settles it, and no later line changes its answer.
- That line only confirms it if it decodes as the request's own confirmation, and a state is kept as
  it was decoded.
- The first fault is kept. An exit fails the request, unless it's a revert that was already
  confirmed.
- A request that has its answer can't time out, and one that has timed out takes no later answer.
- A timeout's fault tells of dropped lines just if one was dropped while the request waited.
- After a bad answer or a timeout, the request doesn't end until the bridge has exited, unless the
  run is canceled.
- No confirmation counts once its desk is marked as perhaps having a leftover. Ending a run's own
  leftovers, and marking the desk if that fails, are only tested.

No more than 64 MiB of a bridge's unfinished line is ever held, and a line that's within its limit
is put together whole. Writing the id in the request, finding the line breaks, finding the id in a
line, and passing each line and each exit to the right desk's request are only tested.

**The journal.** Its history is the unfinished run, if there is one, and what can be undone. These
hold of a run that uses a journal:

- The history is read only after the journal is locked, and opening it writes no file.
- No recall or undo starts if that history has an unfinished run.
- No recall is sent until the states that were captured are recorded, and they only count as
  recorded once a durable save has succeeded.
- The journal is told how a recall or an undo ended before its report is printed. It's told how a
  recovery ended too.
- A recovery only chooses exit code 0 if it has decoded a journal.
- A recovery only starts once a look for leftovers has found none. If some are still found, it exits
  4 and the journal isn't told of a recovery. Marking and finding them is only tested.
- A recovery reads no state and sends no recall. It reverts just the unfinished run's desks, each
  with its saved controls and the gains that it owns. A desk counts as restored only if it
  confirmed.
- `--undo` recalls the latest undo that's read from the history.
- With `--steps N`, the one recall sets just what N single undos would. Each setting goes to the
  same desk, at the value that they'd end on, so no value in between is recalled.

These hold when the end of a run is entered in the history:

- The run stays unfinished just if a revert wasn't confirmed, and just for those desks.
- Only a confirmed recall adds an undo. Only a confirmed undo removes the latest, one for each of
  its steps. The latest ten are kept.
- An undo has its recall's owners, and sets just what that recall set, each at the value in that
  desk's saved state.

What joins these rules up is only tested: that a run with `--journal` records its states there, that
the journal enters the end of a run as it was told, and that the history and its undos are then
saved and read back unchanged. So are noticing damage, that the lock keeps other runs out, refusing
more steps than are left, and what a kill or a power cut leaves.

**The exit code.** The command makes at most one recall, undo or recovery, and nothing else but its
restart starts a program. A recall is of a snapshot that was accepted, and an undo has the steps
that were asked for. After either, the code that's chosen is 0 just if it was confirmed, 3 just if a
revert wasn't, and otherwise 1. After a recovery it's 0 if every revert was confirmed, and otherwise
3.

The proofs stop there. They don't say that a run finishes, or that it can't crash or run out of
memory. That a good snapshot, `--undo` or `--recover` starts its job, and that a bridge's good
answer is noticed, are only tested. One rule is checked at run time: the limits in package.stet
refuse any file but the snapshot, the journal's folder and /proc, and any program but the three
bridges and /usr/bin/env. That env only runs the tool itself is only tested.

## What's only tested

Besides what's named above, that's when a timeout comes, killing a bridge and its helpers, the
second try of a revert, which limit a line has, signals, the report's words and output that can't be
written.

- The tests in src/ run the whole command against simulated desks on one stage box, with planned
  mishaps and with generated faults in its processes, pipes and disk, including kills and power
  cuts. They compare `--steps` with a model of single undos.
- test/run.sh runs the built tool against the demo bridge, with up to 100,000 controls a desk.
- test/real_bridges.py runs it against bridges that write stray lines, leave helpers running,
  signal it and stall it.
- test/real_journal.py runs it with a journal on a real disk, kills it and takes its folder away.
  It also undoes test/song.journal, which was written before there was `--steps`.
- test/real_kills.py kills the tool, its watchers or both while a recall waits behind a wrapper
  script. A leftover that can't be killed is only simulated.

No real desk has been tried, and a bridge's confirmation is taken on trust.
