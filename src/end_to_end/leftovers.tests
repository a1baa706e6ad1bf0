// Processes that outlive their bridge's watcher.
import exec
import io
import server/scenarios { main_host, set_disk_fault, start_command, wait }
import ../desk { Desk }
import ../main {
  arguments, in_use, journaled, kill_halfway, reason_for, recovered, recovery, run_and_list,
  run_next, undo, unfinished, with_show,
}
import ../stage { Rig, Stage, soundcheck_mix }

with Stage = Rig.new()

test "if a bridge's leftovers may still be there, every revert is sent but its desk is named" (
  desk: Desk,
  has_journal: Bool,
) with scenarios {
  with_show(() => {
    Stage.slow_down(desk, "recall", 2s)
    Stage.plan_mishap(desk, "recall", :crash)
    process = start_command(if has_journal { journaled } else { arguments })
    wait(1s)
    answer: Exec.adopted = each(:ok([4242]), :failed(:busy))
    for _ in 0..400 { Exec.adopted.answer_next(answer) }
    expect process.wait_for_exit(1m) == 3
    expect process.stderr().lines() == [
      "{desk.name}: recall failed: {reason_for(:crash)}",
      "{desk.name}: revert failed: something of its earlier bridge may still be running",
      "THE DESKS MAY DISAGREE. Check by hand: {desk.name}.",
    ]

    expect Desk.all.all(other => Stage.requests().has((other, "revert")))
    if has_journal {
      expect run_and_list(recovery) == (recovered, [(desk, "revert")])
    }
  })
}

test "a recovery waits one timeout for what's left of a killed run, and no longer" with scenarios {
  with_show(() => {
    kill_halfway(journaled)
    Stage.forget_ids()
    leftover = main_host().run_function(() => io.lock("journal/bridges.lock", shared: true))
    process = start_command(recovery)
    wait(4900ms)
    expect process.exit_code() is none and Exec.calls.size == 3
    if each(false, true) {
      _ = take leftover
      expect process.wait_for_exit(200ms) == 0
    } else {
      expect process.wait_for_exit(200ms) == 4 and process.stderr() == in_use.stderr
      expect Exec.calls.size == 3 and run_next(journaled) == unfinished
      _ = take leftover
      expect run_next(recovery) == recovered
    }

    expect Stage.heard() == soundcheck_mix()
  })
}

test "the bridges of a recall, an undo and a recovery all carry the journal's lock" with scenarios {
  with_show(() => {
    expect run_next(journaled).exit_code == 0
    kill_halfway(undo)
    expect run_next(recovery) == recovered
    expect Exec.start_settings.count(start => start.extra_fds.size == 1) == 9
  })
}

test "a recovery goes ahead where the bridges' lock can't be made" with scenarios {
  with_show(() => {
    kill_halfway(journaled)
    scenarios.remove_file("journal/bridges.lock")
    set_disk_fault(:full)
    expect run_next(recovery).exit_code == 0 and Stage.heard() == soundcheck_mix()
  })
}
