// Recalls one snapshot on the front-of-house, monitor and broadcast desks, or on none of them.
must only panic explicitly

import cli
import exec
import io
import ./bridges { Bridges }
import ./desk { PerDesk }
import ./history { History }
import ./interrupts { Interrupts }
import ./journal { Journal, NoJournal, Unusable }
import ./launcher { Launcher }
import ./leftovers
import ./marks { Marks }
import ./recall { Desks, Outcome, Purpose, Recorder, Steps }
import ./report { Refusal }
import ./restart
import ./snapshot { Snapshot }

// Recalls a snapshot on all three desks, and reverts them all if any of them fails.
data Options {
  snapshot: cli.File?,
  foh: cli.Setting,        // the front-of-house desk's bridge
  monitor: cli.Setting,    // the monitor desk's bridge
  broadcast: cli.Setting,  // the broadcast desk's bridge
  timeout: Timeout = 5s,   // how long a bridge has for each answer
  journal: cli.File?,      // where to keep what's needed to undo and recover
  undo: Bool,              // take back the latest recall, in place of SNAPSHOT
  steps: Steps?,           // with --undo, take back the latest N recalls together
  recover: Bool,           // put the desks back after an unfinished run, in place of SNAPSHOT
}

type Timeout = Duration where it > 0s, "must be more than 0s"

Options is cli.Cli {
  snapshot as "SNAPSHOT",
  foh as "--foh PROGRAM",
  monitor as "--monitor PROGRAM",
  broadcast as "--broadcast PROGRAM",
  journal as "--journal FOLDER",
  steps as "--steps N"
}

// What a run starts from. An undo and a recovery have nothing but the journal.
type Source = snapshot(Path) | journal(Path)

// Fails if the options don't go together.
fn Options.source(self) -> Source {
  source: Source = if @undo or @recover {
    folder = @journal else fail cli.invalid("recall", "--undo and --recover need --journal")
    :journal(folder.path())
  } else {
    file = @snapshot else fail cli.invalid("recall", "too few arguments for SNAPSHOT: expected 1")
    :snapshot(file.path())
  }

  if [@snapshot is not none, @undo, @recover].count(is_given => is_given) > 1 {
    fail cli.invalid("recall", "give just one of SNAPSHOT, --undo and --recover")
  }

  if @steps is not none and not @undo { fail cli.invalid("recall", "--steps needs --undo") }
  source
}

fn main() -> u8 {
  // The one recall is of the snapshot that was accepted, or of the undo for the steps that were
  // asked for, and no bridge starts outside it or the one recovery.
  claim recall.run.calls.size + recall.recover.calls.size <= 1
  claim before recall.run(show) {
    any cli.read<Options>(_) returned given {
      if given.undo {
        any History.undo(_, steps) returned undo {
          steps == (given.steps else 1) and identical(show, undo)
        }
      } else {
        any snapshot.parse(_) returned parsed { identical(show, parsed) }
      }
    }
  }

  claim never uses exec.start except [recall.run, recall.recover, restart.with_signals_blocked]

  // The restart's own claims say what it runs, and nothing goes around them.
  claim never uses exec.replace except [restart.with_signals_blocked]

  // A recovery is of the run that's unfinished.
  claim before recall.recover(given) {
    any journal.open(_) returned found {
      found.history.unfinished is some(run) and identical(given, run)
    }
  }

  // The exit code is the one for how the recall ended.
  claim every recall.run(_) returned outcome { result == report.exit_code(outcome) }
  claim every recall.recover(_) returned faults { result == report.recovery_exit_code(faults) }
  claim recall.run called
    or report.nothing_to_recover called
    or recall.recover called
    or result is 2 | 4
    or cli.read<Options> failed

  options = cli.read<Options>("recall") catch e { return cli.report(e) }
  source = options.source() catch e { return cli.report(e) }
  restart.with_signals_blocked()
  match source {
    :snapshot(file) => {
      show = read_snapshot(file) catch refusal { return report.refuse(refusal) }
      interrupts.hold_signals(signals => with Interrupts = signals { run_recall(show, options) })
    }
    :journal(folder) => interrupts.hold_signals(signals => with Interrupts = signals {
      if options.undo {
        run_undo(folder, options.steps else 1, options)
      } else {
        run_recovery(folder, options)
      }
    })
  }
}

fn run_recall(show: Snapshot, options: Options) -> u8 {
  proved require show.has_owners_gains()

  claim journal.open.calls.size == if options.journal is none { 0 } else { 1 }
  claim before recall.run(_) { options.journal is none or found_nothing_unfinished() }
  claim before recall_and_report(purpose, given, _) {
    purpose is :recall and identical(given, show)
  }

  folder = options.journal else return with Recorder = NoJournal {} {
    recall_and_report(:recall, show, options, marks.no_marks())
  }

  var opened = open_for_recall(folder.path()) catch refusal { return report.refuse(refusal) }
  recall_with_journal(edit opened, :recall, show, options)
}

fn run_undo(folder: Path, steps: Steps, options: Options) -> u8 {
  claim journal.open.calls.size == 1
  claim before recall.run(_) { found_nothing_unfinished() }

  // An undo is of the latest recalls that are left, and is noted with as many steps as it takes.
  claim before recall_and_report(purpose, show, _) {
    purpose == :undo(steps) and any journal.open(_) returned found {
      any History.undo(asked, count) returned undo {
        identical(asked, found.history) and count == steps and identical(show, undo)
      }
    }
  }

  var opened = open_for_recall(folder) catch refusal { return report.refuse(refusal) }
  left = opened.history.undos.size
  if left < steps { return report.refuse(:too_few_undos(left)) }
  undo = opened.history.undo(steps) catch _ { return report.refuse(:damaged_journal) }
  recall_with_journal(edit opened, :undo(steps), undo, options)
}

fn run_recovery(folder: Path, options: Options) -> u8 {
  claim journal.open.calls.size == 1 and recall.run never called

  // It only gives the all clear for a journal that it has read, and makes no folder.
  claim if result == 0 { journal.decode returned some(_) }
  claim io.Folder.open_or_create never called

  var opened = open_journal(folder, must_exist: true) catch refusal {
    return report.refuse(refusal)
  }

  recover_and_report(edit opened, options)
}

fn read_snapshot(path: Path) -> Snapshot {
  snapshot.parse(io.read(path)) catch e {
    fail match e {
      io.Error(cause) => Refusal.unreadable_snapshot(cause)
      snapshot.Invalid(why) => Refusal.invalid_snapshot(why)
    }
  }
}

fn open_journal(folder: Path, must_exist: Bool) -> Journal {
  journal.open(folder, must_exist) catch e {
    fail match e {
      Unusable(:in_use) => Refusal.in_use
      Unusable(:damaged) => Refusal.damaged_journal
      Unusable(:absent) => Refusal.no_journal
      io.Error(cause) => Refusal.unreadable_journal(cause)
    }
  }
}

// No recall or undo follows an unfinished run.
fn open_for_recall(folder: Path) -> Journal {
  opened = open_journal(folder, must_exist: false)
  if opened.history.unfinished is not none { fail Refusal.unfinished }
  opened
}

spec fn found_nothing_unfinished() -> Bool {
  any journal.open(_) returned found { found.history.unfinished is none }
}

fn recall_with_journal(
  edit opened: Journal,
  purpose: Purpose,
  show: Snapshot,
  options: Options,
) -> u8 {
  proved require show.has_owners_gains()

  marks = opened.marks()
  with Recorder = edit opened { recall_and_report(purpose, show, options, marks) }
}

fn recall_and_report(purpose: Purpose, show: Snapshot, options: Options, take marks: Marks) -> u8 {
  proved require show.has_owners_gains()

  claim recall.run.calls.size == 1
  claim every recall.run(_) returned outcome { result == report.exit_code(outcome) }

  // The journal is told how the run ended before anything is printed.
  claim before io.print_error(_) { Recorder.finish called }
  claim before report.print_success(_) { Recorder.finish called }
  claim before Recorder.finish(noted_purpose, noted_show, noted_outcome) {
    noted_purpose == purpose
      and identical(noted_show, show)
      and last recall.run(_) returned outcome
      and identical(noted_outcome, outcome)
  }

  var desks = set_up_bridges(options, marks)
  outcome = with Desks = edit desks { recall.run(show) }

  // First, so that the report is the last thing written.
  if outcome is :canceled(_) { desks.kill() }
  journal_failure = recall.note_end(purpose, show, outcome)
  report.print_recall(outcome, purpose, journal_failure)
  close_after(outcome, edit desks)
  report.exit_code(outcome)
}

// No recall follows a failed capture or save, so the wait for the bridges to exit can be canceled
// too.
fn close_after(outcome: Outcome, edit desks: Bridges) {
  desks.close()
  if outcome is :not_captured(_) | :not_recorded(_) and desks.check_for_cancel() {
    report.print_late_cancel()
  }
}

fn recover_and_report(edit opened: Journal, options: Options) -> u8 {
  // An unfinished run is recovered just if nothing was found to be left of its bridges.
  claim before recall.recover(_) { marks.wait_for_marked returned true }
  claim recall.recover.calls.size
    == if old opened.history.unfinished is none or marks.wait_for_marked returned false {
      0
    } else {
      1
    }

  claim if marks.wait_for_marked returned false {
    result == 4 and Journal.note_recovery never called
  }

  claim every recall.recover(_) returned faults { result == report.recovery_exit_code(faults) }

  // The journal is told how the recovery ended.
  claim after recall.recover(_) returned faults { Journal.note_recovery(_, faults) called }

  unfinished = opened.history.unfinished else return report.nothing_to_recover()
  if not opened.wait_for_leftovers(options.timeout) { return report.refuse(:in_use) }
  var desks = set_up_bridges(options, opened.marks())
  faults = with Desks = edit desks { recall.recover(unfinished) }
  journal_failure = opened.note_recovery(faults)
  report.print_recovery(faults, journal_failure)
  desks.close()
  report.recovery_exit_code(faults)
}

// This makes the whole process adopt orphans, so that it can end what its bridges leave behind.
fn set_up_bridges(options: Options, take marks: Marks) -> Bridges {
  // A bridge is told its desk's name, so that one program can serve several desks.
  commands: PerDesk<Command> = PerDesk {
    foh: "{options.foh.setting()} foh",
    monitor: "{options.monitor.setting()} monitor",
    broadcast: "{options.broadcast.setting()} broadcast",
  }

  Bridges.new(Launcher { commands, marks }, leftovers.start_adopting(), options.timeout)
}
