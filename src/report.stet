// Tells the engineer how a recall ended.
import json
import ./desk { Desk, Fault }
import ./recall { Faults, Outcome, Purpose, failed_desks, is_clear }

pub const canceled = "The recall was canceled.\nNo desk was changed."

pub const recovery_warning = "If the next run asks for --recover, that takes this scene back. "
  + "To keep it, delete the journal's folder."

pub fn exit_code(outcome: Outcome) -> u8 {
  claim (result == 0) == (outcome is :recalled)
  claim (result == 3)
    == (outcome is :reverted(_, faults) and any desk: Desk { faults.at(desk) is not none })
  claim result is 0 | 1 | 3

  match outcome {
    :recalled => 0
    :not_captured(_) | :not_recorded(_) | :canceled(_) => 1
    :reverted(_, faults) => if is_clear(faults) { 1 } else { 3 }
  }
}

pub fn text(outcome: Outcome, purpose: Purpose = :recall) -> Text {
  lines: List<Text> = match outcome {
    :recalled if purpose is :undo(_) => ["All three desks confirmed the undo."]
    :recalled => ["All three desks confirmed the snapshot."]
    :not_captured(faults) => fault_lines("capture", faults) + ["No desk was changed."]
    :not_recorded(cause) => ["The reverts couldn't be saved: {cause}", "No desk was changed."]
    :canceled(faults) => fault_lines("capture", faults) + [canceled]
    :reverted(recall, revert) =>
      fault_lines("recall", recall) + fault_lines("revert", revert) + [revert_summary(revert)]
  }

  lines.join("\n")
}

pub fn recovery_exit_code(faults: Faults) -> u8 {
  claim result == if every desk: Desk { faults.at(desk) is none } { 0 } else { 3 }

  if is_clear(faults) { 0 } else { 3 }
}

pub fn recovery_text(faults: Faults) -> Text {
  (fault_lines("revert", faults) + [revert_summary(faults)]).join("\n")
}

fn revert_summary(faults: Faults) -> Text {
  if is_clear(faults) { return "All three desks were reverted." }
  unrestored = failed_desks(faults).map(desk => desk.name)
  "THE DESKS MAY DISAGREE. Check by hand: {unrestored.join(", ")}."
}

fn fault_lines(step: Str, faults: Faults) -> List<Text> {
  Desk.all.filter_map(
    desk => faults.at(desk).map(fault => "{desk.name}: {step} failed: {reason(fault)}")
  )
}

// A bridge's words are quoted, so that they can't pass for a line of the report.
fn reason(fault: Fault) -> Text {
  match fault {
    :rejected(why) => "the desk rejected it: {json.quote(why)}"
    :timed_out => "it timed out"
    :only_strays => "it timed out, and no line had the request's id"
    :exited(code) => "its bridge exited with code {code}"
    :killed(signal) => "its bridge was killed by signal {signal}"
    :left_running => "something of its earlier bridge may still be running"
    :unreported(name) => "its state has no {json.quote(name)}, so that couldn't be reverted"
    :unreachable(cause) => "its bridge couldn't be run: {cause}"
    :garbled(problem) => "its bridge gave a bad answer: {problem}"
  }
}
