// Tells the engineer how a run ended. Its words, their streams and the exit codes are all here.
import io
import json
import system
import ./desk { Desk, Fault }
import ./recall { Faults, Outcome, Purpose, failed_desks, is_clear }
import ./snapshot

const unchanged = "No desk was changed."
const canceled = "The recall was canceled.\n{unchanged}"

const recovery_warning = "If the next run asks for --recover, that takes this scene back. "
  + "To keep it, delete the journal's folder."

// Why a run ended before it started any bridge.
pub type Refusal =
  | unreadable_snapshot(io.Error)
  | invalid_snapshot(snapshot.Invalid)
  | unreadable_journal(io.Error)
  | no_journal
  | damaged_journal
  | too_few_undos(left: Size)
  | in_use
  | unfinished

// Prints the reason, and returns the exit code.
pub fn refuse(refusal: Refusal) -> u8 {
  claim result == if refusal is :in_use | :unfinished { 4 } else { 2 }

  match refusal {
    :unreadable_snapshot(cause) => io.report(2, "recall: {cause}")
    :invalid_snapshot(why) =>
      io.report(2, "recall: invalid snapshot: {system.unquoted_line(why.message())}")
    :unreadable_journal(cause) => io.report(2, "recall: the journal can't be opened: {cause}")
    :no_journal => io.report(2, "There is no journal in that folder.")
    :damaged_journal => io.report(2, "recall: the journal is damaged")
    :too_few_undos(0) => io.report(2, "There is nothing to undo.")
    :too_few_undos(left) => io.report(2, "Only {left} can be undone.")
    :in_use => io.report(4, "Another recall is running.")
    :unfinished => io.report(4, "The last recall is unfinished. Run with --recover.")
  }
}

// Prints that, and returns the exit code.
pub fn nothing_to_recover() -> u8 {
  print_success("There is nothing to recover.")
  0
}

// `journal_failure` is why the end of the run couldn't be saved, if it couldn't.
pub fn print_recall(outcome: Outcome, purpose: Purpose, journal_failure: Text?) {
  if journal_failure is some(cause) {
    print_journal_failure(cause)
    if outcome is :recalled { io.print_error(recovery_warning) }
  }

  print_ending(text(outcome, purpose), is_success: outcome is :recalled)
}

pub fn print_recovery(faults: Faults, journal_failure: Text?) {
  if journal_failure is some(cause) { print_journal_failure(cause) }
  print_ending(recovery_text(faults), is_success: is_clear(faults))
}

pub fn print_late_cancel() { io.print_error(canceled) }

fn print_journal_failure(cause: Str) {
  io.print_error("recall: the journal couldn't be brought up to date: {cause}")
}

fn print_ending(message: Str, is_success: Bool) {
  if is_success { print_success(message) } else { io.print_error(message) }
}

// The exit code is about the desks, so lost output mustn't change it, as it would after a print.
fn print_success(message: Str) {
  io.write_stdout("{message}\n") catch e { io.print_error("recall: {e.unquoted()}\n{message}") }
}

pub fn exit_code(outcome: Outcome) -> u8 {
  claim (result == 0) == (outcome is :recalled)
  claim (result == 3)
    == (outcome is :reverted(_, faults) and any desk: Desk { faults.at(desk) is not none })
  claim result is 0 | 1 | 3

  match outcome {
    :recalled => 0
    :not_captured(_) | :not_recorded(_) | :canceled(_) => 1
    :reverted(_, faults) => if is_clear(faults) { 1 } else { 3 }
  }
}

pub fn recovery_exit_code(faults: Faults) -> u8 {
  claim result == if every desk: Desk { faults.at(desk) is none } { 0 } else { 3 }

  if is_clear(faults) { 0 } else { 3 }
}

fn text(outcome: Outcome, purpose: Purpose) -> Text {
  lines: List<Text> = match outcome {
    :recalled if purpose is :undo(_) => ["All three desks confirmed the undo."]
    :recalled => ["All three desks confirmed the snapshot."]
    :not_captured(faults) => fault_lines("capture", faults) + [unchanged]
    :not_recorded(cause) => ["The reverts couldn't be saved: {cause}", unchanged]
    :canceled(faults) => fault_lines("capture", faults) + [canceled]
    :reverted(recall, revert) =>
      fault_lines("recall", recall) + fault_lines("revert", revert) + [revert_summary(revert)]
  }

  lines.join("\n")
}

fn recovery_text(faults: Faults) -> Text {
  (fault_lines("revert", faults) + [revert_summary(faults)]).join("\n")
}

fn revert_summary(faults: Faults) -> Text {
  if is_clear(faults) { return "All three desks were reverted." }
  unrestored = failed_desks(faults).map(desk => desk.name)
  "THE DESKS MAY DISAGREE. Check by hand: {unrestored.join(", ")}."
}

fn fault_lines(step: Str, faults: Faults) -> List<Text> {
  Desk.all.filter_map(
    desk => faults.at(desk).map(fault => "{desk.name}: {step} failed: {reason(fault)}")
  )
}

// A bridge's words are quoted, so that they can't pass for a line of the report.
fn reason(fault: Fault) -> Text {
  match fault {
    :rejected(why) => "the desk rejected it: {json.quote(why)}"
    :timed_out => "it timed out"
    :only_strays => "it timed out, and no line had the request's id"
    :exited(code) => "its bridge exited with code {code}"
    :killed(signal) => "its bridge was killed by signal {signal}"
    :left_running => "something of its earlier bridge may still be running"
    :unreported(name) => "its state has no {json.quote(name)}, so that couldn't be reverted"
    :unreachable(cause) => "its bridge couldn't be run: {cause}"
    :garbled(problem) => "its bridge gave a bad answer: {problem}"
  }
}
