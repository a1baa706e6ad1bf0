// What the journal holds, and how each run changes it.
import bytes { Bytes }
import json
import ./desk { Desk }
import ./recall { Faults, Outcome, Purpose, Steps, Unfinished, failed_desks, max_undos }
import ./snapshot { Snapshot }

pub type History {
  pub readonly unfinished: Unfinished? = none,

  // The snapshots that take back the latest confirmed recalls, oldest first. They stay as JSON,
  // since they can be huge and a run only parses those that it takes back.
  pub readonly undos: List<Text> = [],
}
  claim @undos.size <= 10
  claim every method except [end] { @undos == old @undos }

pub History is Bytes { is_saved = true }

pub fn History.new() -> History { History {} }

// Returns the one snapshot that takes back the latest `steps` recalls.
pub fn History.undo(self, steps: Steps) -> Snapshot {
  require steps <= @undos.size

  claim if succeeds {
    result.has_owners_gains() and is_as_single_undos(result, @undos, steps)
  }

  // One step is the latest undo as it was saved, and only an undo that doesn't parse is refused.
  claim if succeeds and steps == 1 { identical(single_undo(@undos, 1), result) }
  claim succeeds == every nth in 1..=steps { single_undo(@undos, nth) is not none }

  latest = @undos.size - 1
  var undo = snapshot.parse(@undos[latest])
  for back in 1..steps {
    invariant undo.has_owners_gains() and is_as_single_undos(undo, @undos, back)
    invariant if back == 1 { identical(single_undo(@undos, 1), undo) }
    invariant every nth in 1..=back { single_undo(@undos, nth) is not none }

    undo.follow_with(snapshot.parse(@undos[latest - back]))
  }

  undo
}

// `undo` sets just what that many single undos would, to the value that they'd leave it at.
spec fn is_as_single_undos(undo: Snapshot, undos: [Text], steps: Int) -> Bool {
  (every preamp: Text { undo.gain_sent(preamp) == gain_after(undos, steps, preamp) })
    and every desk: Desk, name: Text {
      undo.control_sent(desk, name) == control_after(undos, steps, desk, name)
    }
}

// Where single undos, from the latest back, leave a gain, and through which desk. It's none if they
// don't touch it.
spec fn gain_after(undos: [Text], steps: Int, preamp: Text) -> (Desk, json.Number)? {
  if steps <= 0 { return none }
  single_undo(undos, steps)?.gain_sent(preamp) else gain_after(undos, steps - 1, preamp)
}

spec fn control_after(undos: [Text], steps: Int, desk: Desk, name: Text) -> json.RawJson? {
  if steps <= 0 { return none }
  single_undo(undos, steps)?.control_sent(desk, name)
    else control_after(undos, steps - 1, desk, name)
}

// What the `nth` of several single undos in a row would recall.
spec fn single_undo(undos: [Text], nth: Int) -> Snapshot? {
  source = try undos.get(undos.size - nth)
  snapshot.parse(source) catch _ { return none }
}

// Notes that the desks are about to be recalled. `captured` has their states.
pub fn History.begin(edit self, take captured: Snapshot) {
  require @unfinished is none
  claim @unfinished is some(run)
    and identical(run.captured, old captured)
    and every desk: Desk { run.desks.has(desk) }

  @unfinished = Unfinished { captured, desks: [:foh, :monitor, :broadcast] }
}

// Notes how the run that was begun has ended.
pub fn History.end(edit self, purpose: Purpose, recalled: Snapshot, outcome: Outcome) {
  require @unfinished is not none
  claim if outcome is :reverted(_, faults) {
    is_narrowed(old @unfinished, @unfinished, faults)
  } else {
    @unfinished is none
  }

  // Only a confirmed run changes what can be undone, and there's no redo.
  claim match (outcome, purpose) {
    (:recalled, :recall) => old @unfinished is some(run)
      and @undos.last() is some(latest)
      and latest == json.encode(recalled.undo(run.captured.desks))
      and @undos[..@undos.size - 1] == (old @undos).last_items(9)
    (:recalled, :undo(steps)) => @undos == (old @undos).first_items(max(old @undos.size - steps, 0))
    else => @undos == old @undos
  }

  if outcome is :recalled {
    run = @unfinished else panic("a run is unfinished")
    match purpose {
      :recall => {
        if @undos.size == max_undos { _ = @undos.remove(0) }
        @undos.push(json.encode(recalled.undo(run.captured.desks)))
      }
      :undo(steps) => {
        if steps > @undos.size { panic("the undo came from here") }
        @undos.truncate(@undos.size - steps)
      }
    }
  }

  match outcome {
    :reverted(_, faults) => @note_reverts(faults)
    :recalled | :not_captured(_) | :not_recorded(_) | :canceled(_) => @unfinished = none
  }
}

// A desk that confirmed its revert is live again, so it mustn't be sent another.
pub fn History.note_reverts(edit self, faults: Faults) {
  require @unfinished is not none
  claim is_narrowed(old @unfinished, @unfinished, faults)

  edit run = @unfinished else panic("a run is unfinished")
  run.desks = failed_desks(faults)
  if run.desks.is_empty() { @unfinished = none }
}

// Just the desks whose reverts failed are left to recover, and their states are kept.
spec fn is_narrowed(was: Unfinished?, now: Unfinished?, faults: Faults) -> Bool {
  match now {
    none => every desk: Desk { faults.at(desk) is none }
    some(left) => was is some(run)
      and identical(left.captured, run.captured)
      and not left.desks.is_empty()
      and every desk: Desk { left.desks.has(desk) == (faults.at(desk) is not none) }
  }
}
