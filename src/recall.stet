// Recalls a snapshot on all three desks, or on none.
import ./desk { Desk, Fault, PerDesk, Settings }
import ./snapshot { Snapshot }

// Stet adds :timed_out, :canceled and :malformed to every operation that waits, even `within
// forever`, since a caller may have a deadline or be canceled. The tool never does either, but
// simulations give all three. Each leaves us without an answer, which mustn't pass for success, so
// it's taken as a timeout.
const no_answer_from_desk: Fault = :timed_out
const no_answer_from_recorder = "it timed out"

// Requests don't wait, so the desks work on theirs at the same time. `state` and `confirmation`
// give the answer to a desk's latest request, once every desk has answered or failed. If the run is
// canceled first, `state` returns at once, with :unanswered for a desk that has done neither.
pub port Desks {
  request_state(desk: Desk)
  prepare_recall(desk: Desk, settings: Settings)  // This sends nothing, but may take a while.
  is_canceled() within forever -> Bool
  recall(desk: Desk)
  revert(desk: Desk, settings: Settings)
  state(desk: Desk) within forever -> captured(Settings) | failed(Fault) | unanswered
  confirmation(desk: Desk) within forever -> confirmed | failed(Fault)
}

// Keeps what it takes to put the desks back, should the tool die in the middle of a recall.
pub port Recorder {
  record(snapshot: Snapshot, states: PerDesk<Settings>) keeps within forever -> saved | failed(Text)
  finish(purpose: Purpose, snapshot: Snapshot, outcome: Outcome) keeps within forever
    -> saved | failed(Text)
}

// An undo is a recall of a snapshot that comes from the journal.
pub type Purpose = recall | undo(Steps)

// How many of the latest recalls can be undone.
pub const max_undos = 10

// How many recalls an undo takes back.
pub type Steps = Int where 1 <= it <= max_undos

// A run that may have left these desks changed. `captured` has its owners and the states it read.
pub data Unfinished { captured: Snapshot, desks: List<Desk> }

// None stands for a desk that did as it was asked.
pub type Faults = PerDesk<Fault?>

const no_faults: Faults = PerDesk { foh: none, monitor: none, broadcast: none }

pub fn is_clear(faults: Faults) -> Bool {
  claim result == every desk: Desk { faults.at(desk) is none }

  faults.foh is none and faults.monitor is none and faults.broadcast is none
}

pub fn failed_desks(faults: Faults) -> List<Desk> {
  claim every desk: Desk { result.has(desk) == (faults.at(desk) is not none) }

  Desk.all.filter(desk => faults.at(desk) is not none)
}

pub type Outcome =
  | recalled
  | not_captured(Faults)
  | not_recorded(cause: Text)
  | canceled(capture: Faults)
  | reverted(recall: Faults, revert: Faults)

// A recall that the desks have been sent. It has to end in `commit` or `revert`.
unique type Started { captured: PerDesk<Settings> } must finish

pub fn run(snapshot: Snapshot) -> Outcome {
  proved require snapshot.has_owners_gains()

  // A desk is only ever sent its own part of the snapshot.
  claim before Desks.prepare_recall(desk, part) { identical(part, snapshot.part_for(desk)) }
  claim before Desks.recall(desk) { Desks.prepare_recall(desk) called }

  // All three states are captured before any recall, and none is read after one.
  claim before Desks.recall(_) {
    every desk: Desk { Desks.state(desk) returned :captured(_) }
  }

  claim before Desks.state(_) { Desks.recall never called }

  // A revert is made from what the desks reported, which covers all that their recalls set.
  claim before Desks.revert(desk, settings) {
    last Desks.state(:foh) returned :captured(foh)
      and last Desks.state(:monitor) returned :captured(monitor)
      and last Desks.state(:broadcast) returned :captured(broadcast)
      and identical(settings, snapshot.revert_for(desk, PerDesk { foh, monitor, broadcast }))
  }

  claim before Desks.prepare_recall(desk, part) {
    any Desks.state(asked) returned :captured(state) { asked == desk and state.covers(part) }
  }

  // Whichever desk's revert lands last, a preamp is left at the gain that its owner reported.
  claim before Desks.revert(_, settings) {
    every preamp, owner in snapshot.owners {
      any Desks.state(asked) returned :captured(state) {
        asked == owner
          and (not settings.gains.has(preamp)
            or settings.gains.get(preamp) == state.gains.get(preamp))
      }
    }
  }

  // No recall is sent until the states that were captured have been recorded.
  claim Recorder.record.calls.size <= 1 and Recorder.finish never called
  claim before Desks.recall(_) { Recorder.record returned :saved }
  claim before Recorder.record(recorded, states) {
    identical(recorded, snapshot)
      and Desks.recall never called
      and last Desks.state(:foh) returned :captured(foh)
      and last Desks.state(:monitor) returned :captured(monitor)
      and last Desks.state(:broadcast) returned :captured(broadcast)
      and identical(states, PerDesk { foh, monitor, broadcast })
  }

  // A cancel stops the recall, even if it comes while the recalls are being prepared or recorded.
  claim before Desks.recall(_) {
    not (Desks.is_canceled returned :ok(true))
      and after Desks.prepare_recall(_, _) returned _ { Desks.is_canceled returned :ok(false) }
      and after Recorder.record(_, _) returned _ { Desks.is_canceled returned :ok(false) }
  }

  claim (result is :canceled(_))
    == (Desks.state returned :unanswered
      or any Desks.is_canceled() returned answer { answer is not :ok(false) })

  // No recall can undo a revert.
  claim before Desks.recall(_) { Desks.revert never called }

  // Only a confirmation that follows the recall counts.
  claim if result is :recalled {
    after Desks.recall(desk) returned _ { Desks.confirmation(desk) returned :confirmed }
  }

  // A desk only counts as restored if it confirmed after its latest revert.
  claim if result is :reverted(_, faults) {
    after Desks.revert(desk, _) returned _ {
      faults.at(desk) is not none or Desks.confirmation(desk) returned :confirmed
    }
  }

  // It's all or nothing, and the outcome says which.
  claim match result {
    :recalled => Desks.revert never called and every desk: Desk {
      Desks.recall(desk) called and Desks.confirmation(desk) returned :confirmed
    }
    :not_captured(_) | :not_recorded(_) | :canceled(_) =>
      Desks.recall never called and Desks.revert never called
    :reverted(_, _) => every desk: Desk { Desks.revert(desk) called }
  }

  // Every desk has answered its recall or failed before any is reverted.
  claim before Desks.revert(_, _) {
    after Desks.recall(desk) returned _ { Desks.confirmation(desk) returned _ }
  }

  // It only gives up for a reason, so desks that are all healthy are recalled.
  claim if result is :not_captured(faults) | :reverted(faults, _) { not is_clear(faults) }
  claim if result is :not_recorded(_) {
    any Recorder.record(_, _) returned answer { answer is not :saved }
  }

  // A failed or canceled capture names just the desks that failed, each with its own fault.
  claim if result is :not_captured(faults) | :canceled(faults) {
    every desk: Desk {
      any Desks.state(asked) returned answer {
        asked == desk and explains_capture(faults.at(desk), answer, snapshot.part_for(desk))
      }
    }
  }

  // So does a failed recall, by each desk's first answer, and its revert, by each desk's last.
  claim if result is :reverted(faults, _) {
    Desks.confirmation.calls.size >= 3 and every desk: Desk {
      first = Desks.confirmation.calls[Int(desk)]
      first.args.desk == desk and first.result is some(answer) and explains(faults.at(desk), answer)
    }
  }

  claim if result is :reverted(_, faults) {
    every desk: Desk {
      last Desks.confirmation(desk) returned answer and explains(faults.at(desk), answer)
    }
  }

  captured = capture(snapshot) catch Uncaptured(e) {
    if e.was_cut_short or is_canceled() { return :canceled(e.faults) }
    return :not_captured(e.faults)
  }

  for desk in Desk.all { Desks.prepare_recall(desk, snapshot.part_for(desk)) }
  if is_canceled() { return :canceled(no_faults) }
  match Recorder.record(snapshot, captured) {
    :saved => {}
    :failed(cause) => return :not_recorded(cause)
    :timed_out | :canceled | :malformed => return :not_recorded(no_answer_from_recorder)
  }

  if is_canceled() { return :canceled(no_faults) }
  started = start(captured)
  faults = confirmations(Desk.all)
  if is_clear(faults) {
    started.commit()
    :recalled
  } else {
    :reverted(recall: faults, revert: started.revert(snapshot))
  }
}

spec fn explains_capture(fault: Fault?, answer: Desks.state, part: Settings) -> Bool {
  match answer {
    :captured(state) => if state.covers(part) {
      fault is none
    } else {
      fault is some(:unreported(_))
    }
    :failed(given) => fault == given
    :unanswered => fault is none
    :timed_out | :canceled | :malformed => fault is some(:timed_out)
  }
}

spec fn explains(fault: Fault?, answer: Desks.confirmation) -> Bool {
  match answer {
    :confirmed => fault is none
    :failed(given) => fault == given
    :timed_out | :canceled | :malformed => fault is some(:timed_out)
  }
}

type Uncaptured { faults: Faults, was_cut_short: Bool }

fn capture(snapshot: Snapshot) -> PerDesk<Settings> {
  for desk in Desk.all { Desks.request_state(desk) }
  match (state_of(:foh, snapshot), state_of(:monitor, snapshot), state_of(:broadcast, snapshot)) {
    (:captured(foh), :captured(monitor), :captured(broadcast)) => PerDesk {
      foh,
      monitor,
      broadcast,
    }
    (foh, monitor, broadcast) => fail Uncaptured {
      faults: PerDesk { foh: foh.fault(), monitor: monitor.fault(), broadcast: broadcast.fault() },
      was_cut_short: foh is :unanswered or monitor is :unanswered or broadcast is :unanswered,
    }
  }
}

type Reading = captured(Settings) | failed(Fault) | unanswered

fn Reading.fault(self) -> Fault? {
  if self is :failed(fault) { fault } else { none }
}

fn state_of(desk: Desk, snapshot: Snapshot) -> Reading {
  match Desks.state(desk) {
    // A revert couldn't put back a setting that wasn't read.
    :captured(state) => match snapshot.part_for(desk).name_missing_from(state) {
      some(name) => :failed(:unreported(name))
      none => :captured(state)
    }
    :failed(fault) => :failed(fault)
    :unanswered => :unanswered
    :timed_out | :canceled | :malformed => :failed(no_answer_from_desk)
  }
}

// In doubt it's canceled, since that changes no desk.
fn is_canceled() -> Bool { Desks.is_canceled() is not :ok(false) }

fn start(take captured: PerDesk<Settings>) -> Started {
  for desk in Desk.all { Desks.recall(desk) }
  Started { captured }
}

fn Started.commit(take self) { Started { .. } = take self }

// The desk that failed is reverted too, since it may have applied some of its part.
fn Started.revert(take self, snapshot: Snapshot) -> Faults {
  Started { captured } = take self
  revert_desks(Desk.all, desk => Desks.revert(desk, snapshot.revert_for(desk, captured)))
}

// Tells the recorder how a run ended. Returns why that couldn't be saved, or none if it was.
pub fn note_end(purpose: Purpose, snapshot: Snapshot, outcome: Outcome) -> Text? {
  match Recorder.finish(purpose, snapshot, outcome) {
    :saved => none
    :failed(cause) => cause
    :timed_out | :canceled | :malformed => no_answer_from_recorder
  }
}

// Puts back the desks that an unfinished run may have left changed.
pub fn recover(unfinished: Unfinished) -> Faults {
  claim Desks.request_state never called and Desks.recall never called

  // Just those desks are sent a revert, which has no gain that its desk doesn't own.
  claim every desk in unfinished.desks { Desks.revert(desk) called }
  claim before Desks.revert(desk, settings) {
    unfinished.desks.has(desk) and identical(settings, unfinished.captured.part_for(desk))
  }

  // A desk only counts as restored if it confirmed after its latest revert, and only a desk that
  // failed is blamed.
  claim after Desks.revert(desk, _) returned _ {
    result.at(desk) is not none or Desks.confirmation(desk) returned :confirmed
  }

  claim every desk: Desk {
    if unfinished.desks.has(desk) {
      last Desks.confirmation(desk) returned answer and explains(result.at(desk), answer)
    } else {
      result.at(desk) is none
    }
  }

  revert_desks(unfinished.desks, desk => Desks.revert(desk, unfinished.captured.part_for(desk)))
}

fn revert_desks(desks: [Desk], send_revert: fn(Desk)) -> Faults {
  for desk in Desk.all {
    if desks.has(desk) { send_revert(desk) }
  }

  faults = confirmations(desks)
  if is_clear(faults) { return faults }

  // A bridge may have died just as its revert was sent, and a new one can still deliver it.
  for desk in Desk.all {
    if faults.at(desk) is not none { send_revert(desk) }
  }

  confirmations(desks)
}

fn confirmations(asked: [Desk]) -> Faults {
  PerDesk {
    foh: if asked.has(:foh) { fault_of(:foh) } else { none },
    monitor: if asked.has(:monitor) { fault_of(:monitor) } else { none },
    broadcast: if asked.has(:broadcast) { fault_of(:broadcast) } else { none },
  }
}

fn fault_of(desk: Desk) -> Fault? {
  match Desks.confirmation(desk) {
    :confirmed => none
    :failed(fault) => fault
    :timed_out | :canceled | :malformed => no_answer_from_desk
  }
}
