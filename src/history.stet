// What the journal holds, and how each run changes it.
import bytes { Bytes }
import ./desk { Desk }
import ./recall { Faults, Outcome, Unfinished, failed_desks }
import ./snapshot { Snapshot }

pub type History { pub readonly unfinished: Unfinished? = none }

pub History is Bytes { is_saved = true }

pub fn History.new() -> History { History {} }

// Notes that the desks are about to be recalled. `captured` has their states.
pub fn History.begin(edit self, take captured: Snapshot) {
  require @unfinished is none
  claim @unfinished is some(run)
    and identical(run.captured, old captured)
    and every desk: Desk { run.desks.has(desk) }

  @unfinished = Unfinished { captured, desks: [:foh, :monitor, :broadcast] }
}

// Notes how the run that was begun has ended.
pub fn History.end(edit self, outcome: Outcome) {
  require @unfinished is not none
  claim if outcome is :reverted(_, faults) {
    is_narrowed(old @unfinished, @unfinished, faults)
  } else {
    @unfinished is none
  }

  match outcome {
    :reverted(_, faults) => @note_reverts(faults)
    :recalled | :not_captured(_) | :not_recorded(_) | :canceled(_) => @unfinished = none
  }
}

// A desk that confirmed its revert is live again, so it mustn't be sent another.
pub fn History.note_reverts(edit self, faults: Faults) {
  require @unfinished is not none
  claim is_narrowed(old @unfinished, @unfinished, faults)

  edit run = @unfinished else panic("a run is unfinished")
  run.desks = failed_desks(faults)
  if run.desks.is_empty() { @unfinished = none }
}

// Just the desks whose reverts failed are left to recover, and their states are kept.
spec fn is_narrowed(was: Unfinished?, now: Unfinished?, faults: Faults) -> Bool {
  match now {
    none => every desk: Desk { faults.at(desk) is none }
    some(left) => was is some(run)
      and identical(left.captured, run.captured)
      and not left.desks.is_empty()
      and every desk: Desk { left.desks.has(desk) == (faults.at(desk) is not none) }
  }
}
