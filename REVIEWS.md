# Reviews

## 2027-01-07, at 8c4b298

Two bugs were found, both by running the built tool.

### Bugs

Both use a copy of demo/bridge.py, slow.py, in which monitor sleeps 2 s before it applies a recall,
with `STAGE` set to a copy of demo/soundcheck.json.

**1. A killed run's recall can land after `--recover` has said that all is reverted.**

- Input: each bridge is a shell script that runs `python3 slow.py "$@"`, without `exec`. Start
  `tmp/main demo/show.json --journal tmp/journal $bridges`. While monitor sleeps, send SIGKILL to
  each process that `pidof` gives for the tool's whole path. That's four: the tool, and three named
  stet-exec. Then run `--recover` at once, and look at the stage 2.5 s later.
- Right: the stage is as in soundcheck.json, or the run is still unfinished. The journal's ticket
  and rule 8 in NOTES.md say "however the tool is killed", and NOTES.md says that a bridge is killed
  along with every process that it started.
- Seen, in 5 runs of 5: `All three desks were reverted.` and exit 0. Then monitor took the killed
  run's scene (kick 12 for 5, wedge1/vocal -6 for -20), while the other two kept the old one. A
  second `--recover` said `There is nothing to recover.`
- It didn't happen when just the tool or its process group was killed, or with a bridge that's a
  single process. `pidof` with the bare name gives just the tool.

**2. SIGTTIN or SIGTTOU suspends a recall halfway, and the reverts aren't sent.**

- Input: with `FAIL=broadcast:reject`, start the tool in a background job that goes on to read the
  terminal. In an interactive bash, that's
  `( tmp/main demo/show.json $bridges & sleep 1; read x; wait ) &`. Sending the tool either signal
  while a recall is awaited suspends it too.
- Right: all three desks are reverted after about 2 s. README.md says that "Ctrl-Z and every other
  signal that can be caught are ignored", and a program can catch or ignore both of these.
- Seen, in 3 runs of 3: the job stopped. After 8 s, which is past the timeout, the rejected scene
  was still on the desks and nothing had been reported. The reverts only went out after `fg`.
- Less likely to be met: SIGABRT, SIGTRAP, SIGILL, SIGBUS, SIGFPE, SIGSEGV, SIGSYS and SIGSTKFLT can
  be caught too, and each ends the tool with no revert when another process sends it.

### For the owner to decide

Each was tried. All but the last two are as README.md or NOTES.md says.

- **A confirmed scene can be taken back by a recovery.** If the last save fails, as on a full disk,
  the run warns and exits 0. The next cue is refused with `Run with --recover.`, and doing so sends
  every desk its whole state from before the confirmed cue. The only other way on is to delete the
  folder, and lose the undos.
- **Deleting the folder lets two runs overlap.** With it deleted during a recall, a second recall
  ran at the same time, and both exited 0. Only the first warned.
- **A lost journal file looks like a clean journal.** After a kill in mid-recall, with just
  recalls.journal removed, `--recover` says `There is nothing to recover.` and exits 0.
- **A revert can get just one real try.** A bridge that rejects and exits 0.3 s later uses up the
  first, so one more failure gives exit 3.
- **A healthy recall is reverted** if a bridge exits with 0 after confirming while another desk is
  at work, or writes `working...` with no line break before its answer.
- **A journal doesn't know its desks.** `--undo` with another stage's bridges sent that stage the
  first one's values (a gain went from 3 to 20.0), and exited 0.
- **With `stty tostop`, a bridge can't write to standard error,** which README.md tells it to use.
  One line there failed a healthy recall, with `it needs a terminal`.

### What else was tried, and was right

- 720 random recalls and undos of up to ten steps, with changes of owner, moves by hand, rejections
  and crashes, against a separate model of single undos. Bad values for `--steps`.
- Odd values through a recall, a revert, an undo and a recovery: null, 1e999, 5,000 digits, half a
  surrogate pair and members named `id`. A value over several lines, and one nested 5,000 deep.
- States of just 64 MiB and a byte more, and of 5.4 million controls, which took 11 s to recall and
  revert. A journal of 2.2 GB was recovered, and then undone by ten steps in 9 s.
- A journal cut at every byte, zeroed, doubled, or replaced by a link or a pipe. Its folder through
  a link, or moved during a run. A kill during a save. Four runs at once, 20 times.
- Bridges that flood their output at each stage, ignore SIGTERM, stop or close their output. No
  healthy desk was blamed for another's flood.
- Every other signal during a recall, and Ctrl-C, Ctrl-Z and Ctrl-\ on a terminal. Closed and full
  standard streams, a snapshot from a pipe, and extreme timeouts.

## 2027-01-07, a second look, at bb14a0f

The code is as in the review above, so its two bugs are still open. Two more were found by running
the built tool. They're close to those, but a cure for just the inputs above could miss them.

### Bugs

**3. A recall can land after the reverts of a run that was never killed.**

- Input: the shell-script bridges and slow.py of bug 1. While monitor sleeps, send SIGKILL to just
  the stet-exec process that's the parent of monitor's bridge, and leave the tool running. Look at
  the stage 2 s after the tool exits.
- Right: the stage is as in soundcheck.json, or the run exits 3 and names monitor. Exit 1 means that
  the desks are as they were, and NOTES.md says that no recall overlaps the reverts.
- Seen, in 5 runs of 5: `monitor: recall failed: its bridge was killed by signal 9`, then `All three
  desks were reverted.` and exit 1. Monitor then took the new scene (kick 12 for 5, wedge1/vocal -6
  for -20), while the other two kept the old one. `--recover` said `There is nothing to recover.`
- It didn't happen with a bridge that's a single process, or with SIGTERM, SIGINT or SIGHUP.

**4. A signal at the very end of a run replaces its exit code.** This is rare, and the desks and the
journal stay right.

- Input: run `tmp/main demo/show.json $bridges`, read its report, poll /proc until it has no
  children, and at once send it one SIGTERM or SIGINT. The window is under half a millisecond.
- Right: exit 0. README.md and the ticket on Ctrl-C say that both signals are ignored from the first
  recall on.
- Seen, in 111 runs of 400: it printed `All three desks confirmed the snapshot.` and then died of
  the signal, which a shell shows as 143 or 130. README.md's table then says to recover, or to check
  every desk by hand. SIGHUP does the same, and exit 1 is lost in the same way. It was first met in
  2 of about 4,000 runs that were sent one signal at a random moment.

### For the owner to decide

Each was tried.

- **`--steps` can be refused where single undos work.** Cue 1 sets `fx/decay`. Cue 2 turns that
  effect from a reverb into a delay, so the desk stops reporting `fx/decay`. Two single undos take
  both back, but `--steps 2` exits 1 with `its state has no "fx/decay"`, and changes nothing.
- **`--recover` with the wrong folder gives the all clear.** After an exit 3, the same relative
  `--journal` from another working folder made a new journal, said `There is nothing to recover.`
  and exited 0. The real journal was still unfinished.
- **The next cue can be refused for a whole timeout after the bridges have exited.** That's if a
  bridge handed its output to a daemon that keeps it open. The confirmed run held the journal for
  5 s more, and the next got `Another recall is running.`
- **A snapshot can't be a link from inside the journal's folder to outside it.** With `gig/cue.json`
  linked to `../show.json`, `--journal gig` gives exit 2, `access is denied` and advice to edit
  package.stet. It works with a journal elsewhere.
- **A state that isn't quite JSON looks like a missing id.** With one Latin-1 letter, or the
  `-Infinity` that Python writes for a closed fader, the capture waits out its timeout and says `no
  line had the request's id`. That's as specified, but it points away from the fault.

### What else was tried, and was right

- About 12,900 recalls and undos with a journal, against a model. The bridges exited,
  stalled, rejected and closed their pipes at random moments, and the tool and its recoveries were
  killed at random. The desks always agreed once it was recovered, and no stray file was left.
- Odd names for the snapshot, the journal and the bridges, options in any order, and one journal
  inside another. Four runs racing to make the same journal, 100 times.
- Odd names for controls, CRLF, byte-order marks, repeated members, and the deepest value that's
  accepted (9,999), through an undo and a recovery. 6.5 million controls a desk took 22 s or less
  for each of a recall, a recovery and an undo.
- Starting with SIGCHLD ignored, all signals blocked, one core, or 8 to 40 open files allowed. The
  tool's own file replaced during a run, and its terminal closed.
- Storms of signals to its group while new bridges start, and Ctrl-C after 100,000 other signals.
- Bridges wrapped in `setsid`, `timeout`, `tee`, job control or `trap 'kill 0' EXIT`, each through a
  timeout, a crash, and a kill with its recovery.
