# Reviews

## 2027-01-07, at 8c4b298

Two bugs were found, both by running the built tool.

### Bugs

Both use a copy of demo/bridge.py, slow.py, in which monitor sleeps 2 s before it applies a recall,
with `STAGE` set to a copy of demo/soundcheck.json.

**1. A killed run's recall can land after `--recover` has said that all is reverted.**

- Input: each bridge is a shell script that runs `python3 slow.py "$@"`, without `exec`. Start
  `tmp/main demo/show.json --journal tmp/journal $bridges`. While monitor sleeps, send SIGKILL to
  each process that `pidof` gives for the tool's whole path. That's four: the tool, and three named
  stet-exec. Then run `--recover` at once, and look at the stage 2.5 s later.
- Right: the stage is as in soundcheck.json, or the run is still unfinished. The journal's ticket
  and rule 8 in NOTES.md say "however the tool is killed", and NOTES.md says that a bridge is killed
  along with every process that it started.
- Seen, in 5 runs of 5: `All three desks were reverted.` and exit 0. Then monitor took the killed
  run's scene (kick 12 for 5, wedge1/vocal -6 for -20), while the other two kept the old one. A
  second `--recover` said `There is nothing to recover.`
- It didn't happen when just the tool or its process group was killed, or with a bridge that's a
  single process. `pidof` with the bare name gives just the tool.

**2. SIGTTIN or SIGTTOU suspends a recall halfway, and the reverts aren't sent.**

- Input: with `FAIL=broadcast:reject`, start the tool in a background job that goes on to read the
  terminal. In an interactive bash, that's
  `( tmp/main demo/show.json $bridges & sleep 1; read x; wait ) &`. Sending the tool either signal
  while a recall is awaited suspends it too.
- Right: all three desks are reverted after about 2 s. README.md says that "Ctrl-Z and every other
  signal that can be caught are ignored", and a program can catch or ignore both of these.
- Seen, in 3 runs of 3: the job stopped. After 8 s, which is past the timeout, the rejected scene
  was still on the desks and nothing had been reported. The reverts only went out after `fg`.
- Less likely to be met: SIGABRT, SIGTRAP, SIGILL, SIGBUS, SIGFPE, SIGSEGV, SIGSYS and SIGSTKFLT can
  be caught too, and each ends the tool with no revert when another process sends it.

### For the owner to decide

Each was tried. All but the last two are as README.md or NOTES.md says.

- **A confirmed scene can be taken back by a recovery.** If the last save fails, as on a full disk,
  the run warns and exits 0. The next cue is refused with `Run with --recover.`, and doing so sends
  every desk its whole state from before the confirmed cue. The only other way on is to delete the
  folder, and lose the undos.
- **Deleting the folder lets two runs overlap.** With it deleted during a recall, a second recall
  ran at the same time, and both exited 0. Only the first warned.
- **A lost journal file looks like a clean journal.** After a kill in mid-recall, with just
  recalls.journal removed, `--recover` says `There is nothing to recover.` and exits 0.
- **A revert can get just one real try.** A bridge that rejects and exits 0.3 s later uses up the
  first, so one more failure gives exit 3.
- **A healthy recall is reverted** if a bridge exits with 0 after confirming while another desk is
  at work, or writes `working...` with no line break before its answer.
- **A journal doesn't know its desks.** `--undo` with another stage's bridges sent that stage the
  first one's values (a gain went from 3 to 20.0), and exited 0.
- **With `stty tostop`, a bridge can't write to standard error,** which README.md tells it to use.
  One line there failed a healthy recall, with `it needs a terminal`.

### What else was tried, and was right

- 720 random recalls and undos of up to ten steps, with changes of owner, moves by hand, rejections
  and crashes, against a separate model of single undos. Bad values for `--steps`.
- Odd values through a recall, a revert, an undo and a recovery: null, 1e999, 5,000 digits, half a
  surrogate pair and members named `id`. A value over several lines, and one nested 5,000 deep.
- States of just 64 MiB and a byte more, and of 5.4 million controls, which took 11 s to recall and
  revert. A journal of 2.2 GB was recovered, and then undone by ten steps in 9 s.
- A journal cut at every byte, zeroed, doubled, or replaced by a link or a pipe. Its folder through
  a link, or moved during a run. A kill during a save. Four runs at once, 20 times.
- Bridges that flood their output at each stage, ignore SIGTERM, stop or close their output. No
  healthy desk was blamed for another's flood.
- Every other signal during a recall, and Ctrl-C, Ctrl-Z and Ctrl-\ on a terminal. Closed and full
  standard streams, a snapshot from a pipe, and extreme timeouts.
