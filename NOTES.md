# Notes

## Rules that must always hold

1. After a recall, each shared preamp has the gain that its owning desk's section gives it. No other
   desk's value for it is ever recalled.
2. No desk is sent a recall until the state of all three has been captured, and a canceled run has
   changed no desk.
3. Either every desk confirms the new state, or every desk is sent its revert.
4. A revert puts back exactly the values that were read before the recall, but for gains that the
   states disagree on, and in a recovery any that its desk doesn't own. It never sends a preamp any
   gain but the one that its owner reported, if it has an owner.
5. The report never says that a desk is recalled or restored unless it confirmed that, in a line
   with the request's own id. No other line answers a request. The report names each desk that
   failed, and why.
6. Once the tool says that the desks were reverted, no earlier recall lands on them, within
   README.md's known limits.
7. With a journal, however the tool is killed, either no desk is changed, or the recall or undo
   stands on all three, or `--recover` can put them back. That exits 0 only if it found a journal.
8. Runs with one journal never overlap, within README.md's known limits, and no recall or undo
   follows an unfinished one.
9. An undo recalls only values that were read before a recall that it takes back, as they were
   written. A confirmed undo of N steps leaves the mix, and what can still be undone, as N single
   undos would, and no scene in between is ever sent to a desk.

## Other rules

### Snapshots and reports

- A snapshot is refused if a field is unknown or repeated.
- Values pass through as they were written, so no number is rounded. A gain's range is for its desk
  to judge.
- Success is reported on standard output, and a failure on standard error. If standard output can't
  be written, the success goes to standard error too.

### Bridges

- A bridge that exits after confirming a recall, while another desk is still at work, fails it.
- A revert that isn't confirmed is sent once more, to that desk alone. If it's confirmed then, the
  report doesn't mention the first try. A try that goes to a bridge as it exits still counts.
- If the tool itself is held up, at most 100 ms of each delay counts toward a bridge's timeout.
  Time that it spends dropping lines counts in full, for every desk.
- An id has to be repeated as it was sent, so a line with `4.0` or `"4"` for 4 is dropped.
- A line ends only at its line break. One that began before a request counts whole toward that
  request's limit, and an answer that's written after it is part of it, and so is dropped. One that
  begins and ends between an answer and the next request is dropped, however long it is.
- At the end of a run, a bridge has one timeout to exit. After a failed capture or save, a cancel
  ends that wait, and adds its two lines to the report.

### The journal

- The command line and the snapshot are judged before the journal is opened. Then a journal that's
  in use comes before one that's missing or damaged, and an unfinished run before having too few to
  undo.
- A run uses the journal until it exits, which includes any wait for leftovers or for its bridges.
- To a recall or an undo, a folder without the journal's file is an empty journal. Its other files
  are left alone.
- If the folder is deleted or moved during a run, that run's later saves fail.
- If the journal can't be brought up to date, the run may stay unfinished, even if it was confirmed
  or canceled. `--recover` then reverts all the desks that the journal last had.
- A recall that sets nothing still counts as one of the ten that can be undone.
- If recalls that are undone together gave a preamp different owners, its owner is the one in the
  earliest that set it. Only that desk is sent its gain, and it's the owner for a revert or a
  recovery too.
- A bridge's program can't be inside the journal's folder, since the tool won't run a program from
  where it can write.

### Processes

- A desk whose leftover outlasted its timeout stays in doubt for the rest of the run, and so does
  any other whose bridge ends while that leftover is there.
- Children that the tool was started with are left alone, but an orphan that one of them leaves
  during the run is taken for a leftover.
- Only a recovery of an unfinished run waits for leftovers, and it never kills one. A leftover of
  any earlier run or recovery with that journal holds it up.
- A run goes ahead without bridges.lock if that can't be made, as on a full disk.
- The restart keeps the tool's process id, and names it by its whole path. It drops Stet's own
  STET_ variables, so to use one, set RECALL_NO_RESTART too.
