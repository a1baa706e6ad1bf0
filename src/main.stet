// Recalls one snapshot on the front-of-house, monitor and broadcast desks, or on none of them.
must only panic explicitly

import cli
import exec
import io
import sockets
import unix
import ./bridges { Bridges }
import ./desk { PerDesk }
import ./history { History }
import ./interrupts { Interrupts, StopSignals }
import ./journal { Journal, NoJournal, Unusable }
import ./leftovers { Marks }
import ./recall { Desks, Outcome, Purpose, Recorder, Steps }
import ./report
import ./restart
import ./snapshot { Snapshot }

// Recalls a snapshot on all three desks, and reverts them all if any of them fails.
data Options {
  snapshot: cli.File?,
  foh: cli.Setting,        // the front-of-house desk's bridge
  monitor: cli.Setting,    // the monitor desk's bridge
  broadcast: cli.Setting,  // the broadcast desk's bridge
  timeout: Timeout = 5s,   // how long a bridge has for each answer
  journal: cli.File?,      // where to keep what's needed to undo and recover
  undo: Bool,              // take back the latest recall, in place of SNAPSHOT
  steps: Steps?,           // with --undo, take back the latest N recalls together
  recover: Bool,           // put the desks back after an unfinished run, in place of SNAPSHOT
}
  where journal is not none or not (undo or recover), "--undo and --recover need --journal",
    snapshot is not none or undo or recover, "too few arguments for SNAPSHOT: expected 1",
    [snapshot is not none, undo, recover].count(is_given => is_given) <= 1,
    "give just one of SNAPSHOT, --undo and --recover",
    steps is none or undo, "--steps needs --undo"

type Job = recall(Snapshot) | undo(Steps) | recover

type Timeout = Duration where it > 0s, "must be more than 0s"

Options is cli.Cli {
  snapshot as "SNAPSHOT",
  foh as "--foh PROGRAM",
  monitor as "--monitor PROGRAM",
  broadcast as "--broadcast PROGRAM",
  journal as "--journal FOLDER",
  steps as "--steps N"
}

// A bridge is told its desk's name, so that one program can serve several desks.
fn bridge_commands(options: Options) -> PerDesk<Command> {
  PerDesk {
    foh: "{options.foh.setting()} foh",
    monitor: "{options.monitor.setting()} monitor",
    broadcast: "{options.broadcast.setting()} broadcast",
  }
}

fn main() -> u8 {
  // The one recall is of the snapshot that was accepted, or of the undo for the steps that were
  // asked for, and no bridge starts outside it or the one recovery.
  claim recall.run.calls.size + recall.recover.calls.size <= 1
  claim before recall.run(show) {
    any cli.read<Options>(_) returned given {
      if given.undo {
        any History.undo(_, steps) returned undo {
          steps == (given.steps else 1) and identical(show, undo)
        }
      } else {
        any snapshot.parse(_) returned parsed { identical(show, parsed) }
      }
    }
  }

  claim never uses exec.start except [recall.run, recall.recover, restart.with_signals_blocked]

  // The exit code is the one for how the recall ended.
  claim every recall.run(_) returned outcome { result == report.exit_code(outcome) }
  claim every recall.recover(_) returned faults { result == report.recovery_exit_code(faults) }
  claim recall.run called
    or recover_and_report called
    or result is 2 | 4
    or cli.read<Options> failed

  options = cli.read<Options>("recall") catch e { return cli.report(e) }
  restart.with_signals_blocked()
  job = read_job(options) catch e {
    return report.refuse(match e {
      io.Error(cause) => :unreadable_snapshot(cause)
      snapshot.Invalid(why) => :invalid_snapshot(why)
    })
  }

  // To stop or pause halfway would leave the desks in disagreement, and the timeout bounds every
  // wait. So signals go to a queue, which is only read until the first recall is sent.
  catchable = unix.SignalKind.all.filter(signal => signal.can_be_received)
  sockets.receive_signals(catchable, queue => {
    with Interrupts = StopSignals { queue } {
      if options.journal is some(folder) {
        run_with_journal(folder.path(), job, options)
      } else {
        :recall(show) = job else panic("the other jobs need a journal")
        with Recorder = NoJournal {} {
          recall_and_report(:recall, show, options, leftovers.no_marks())
        }
      }
    }
  })
}

fn read_job(options: Options) -> Job {
  if options.undo { return :undo(options.steps else 1) }
  file = options.snapshot else return :recover
  :recall(snapshot.parse(io.read(file.path())))
}

fn run_with_journal(folder: Path, job: Job, options: Options) -> u8 {
  proved require if job is :recall(show) { show.has_owners_gains() }

  claim journal.open.calls.size == 1
  claim recall.run.calls.size + recall.recover.calls.size <= 1
  claim every recall.run(_) returned outcome { result == report.exit_code(outcome) }
  claim every recall.recover(_) returned faults { result == report.recovery_exit_code(faults) }
  claim recall.run called or recover_and_report called or result is 2 | 4

  // No recall or undo follows an unfinished run, and a recovery is of the run that's unfinished.
  claim before recall.run(_) {
    any journal.open(_) returned found { found.history.unfinished is none }
  }

  claim before recall.recover(given) {
    any journal.open(_) returned found {
      found.history.unfinished is some(run) and identical(given, run)
    }
  }

  // A recovery only gives the all clear for a journal that it has read, and makes no folder.
  claim if job is :recover and result == 0 { journal.decode returned some(_) }
  claim if job is :recover { io.Folder.open_or_create never called }

  // An undo is of the latest recalls that are left, and is noted with as many steps as it takes.
  claim before recall_and_report(purpose, show, _) {
    match job {
      :recall(given) => purpose is :recall and identical(show, given)
      :undo(steps) => purpose == :undo(steps) and any journal.open(_) returned found {
        any History.undo(asked, count) returned undo {
          identical(asked, found.history) and count == steps and identical(show, undo)
        }
      }
      :recover => false
    }
  }

  var opened = journal.open(folder, must_exist: job is :recover) catch e {
    return report.refuse(match e {
      Unusable(:in_use) => :in_use
      Unusable(:damaged) => :damaged_journal
      Unusable(:absent) => :no_journal
      io.Error(cause) => :unreadable_journal(cause)
    })
  }

  match job {
    :recover => recover_and_report(edit opened, options)
    _ if opened.history.unfinished is not none => report.refuse(:unfinished)
    :recall(show) => {
      marks = opened.marks()
      with Recorder = edit opened { recall_and_report(:recall, show, options, marks) }
    }
    :undo(steps) => {
      left = opened.history.undos.size
      if left < steps { return report.refuse(:too_few_undos(left)) }
      undo = opened.history.undo(steps) catch _ { return report.refuse(:damaged_journal) }
      marks = opened.marks()
      with Recorder = edit opened { recall_and_report(:undo(steps), undo, options, marks) }
    }
  }
}

fn recover_and_report(edit opened: Journal, options: Options) -> u8 {
  // An unfinished run is recovered just if nothing was found to be left of its bridges.
  claim before recall.recover(_) { leftovers.wait_for_marked returned true }
  claim recall.recover.calls.size
    == if old opened.history.unfinished is none or leftovers.wait_for_marked returned false {
      0
    } else {
      1
    }

  claim if leftovers.wait_for_marked returned false {
    result == 4 and Journal.note_recovery never called
  }

  claim every recall.recover(_) returned faults { result == report.recovery_exit_code(faults) }

  // The journal is told how the recovery ended.
  claim after recall.recover(_) returned faults { Journal.note_recovery(_, faults) called }

  unfinished = opened.history.unfinished else return report.nothing_to_recover()
  if not opened.wait_for_leftovers(options.timeout) { return report.refuse(:in_use) }
  var desks = Bridges.new(bridge_commands(options), options.timeout, opened.marks())
  faults = with Desks = edit desks { recall.recover(unfinished) }
  journal_failure = opened.note_recovery(faults)
  report.print_recovery(faults, journal_failure)
  desks.close()
  report.recovery_exit_code(faults)
}

fn recall_and_report(purpose: Purpose, show: Snapshot, options: Options, take marks: Marks) -> u8 {
  proved require show.has_owners_gains()

  claim recall.run.calls.size == 1
  claim every recall.run(_) returned outcome { result == report.exit_code(outcome) }

  // The journal is told how the run ended before anything is printed.
  claim before io.print_error(_) { Recorder.finish called }
  claim before report.print_success(_) { Recorder.finish called }
  claim before Recorder.finish(noted_purpose, noted_show, noted_outcome) {
    noted_purpose == purpose
      and identical(noted_show, show)
      and last recall.run(_) returned outcome
      and identical(noted_outcome, outcome)
  }

  var desks = Bridges.new(bridge_commands(options), options.timeout, marks)
  outcome = with Desks = edit desks { recall.run(show) }

  // First, so that the report is the last thing written.
  if outcome is :canceled(_) { desks.kill() }
  journal_failure = recall.note_end(purpose, show, outcome)
  report.print_recall(outcome, purpose, journal_failure)
  close_after(outcome, edit desks)
  report.exit_code(outcome)
}

// No recall follows a failed capture or save, so the wait for the bridges to exit can be canceled
// too.
fn close_after(outcome: Outcome, edit desks: Bridges) {
  desks.close()
  if outcome is :not_captured(_) | :not_recorded(_) and desks.check_for_cancel() {
    report.print_late_cancel()
  }
}
