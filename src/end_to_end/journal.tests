// Sharing, saving and reading the journal, and what leaves a run unfinished.
import exec
import server/scenarios {
  CommandResult, main_host, read_file, read_file_bytes, run_command, set_disk_fault, start_command,
  wait, write_file,
}
import ../desk { Desk }
import ../main {
  advice, canceled, fail_revert, in_use, journal_file, journaled, kill_halfway, no_journal,
  nothing_to_undo, recovered, recovery, run_next, show_mix, undo, undone, unfinished, with_show,
}
import ../stage { Rig, Stage, soundcheck_mix }

with Stage = Rig.new()

test "a run is refused at once while another is using the journal" with scenarios {
  with_show(() => {
    Stage.slow_down(:monitor, each("read", "recall", "exit"), 4s)
    first = start_command(journaled)
    wait(1s)
    began = Clock.monotonic()
    expect run_command(journaled) == in_use
    expect Clock.monotonic() - began < 100ms and Exec.calls.size == 3
    expect first.wait_for_exit(1m) == 0
    expect run_next(journaled).exit_code == 0
  })
}

test "of several runs that start together, just one reaches the desks" with scenarios {
  with_show(() => {
    Stage.slow_down(:foh, "recall", 4s)
    processes = [0, 1, 2].map(_ => start_command(journaled))
    exit_codes = processes.map(process => process.wait_for_exit(1m) else panic("it exits"))
    expect exit_codes.sorted() == [0, 4, 4] and Exec.calls.size == 3
  })
}

test "a killed run isn't using the journal" with scenarios {
  with_show(() => {
    Stage.plan_mishap(:monitor, "read", :hang)
    first = start_command(journaled)
    wait(1s)
    first.signal(:kill)
    _ = first.wait_for_exit(1s)
    expect run_next(journaled).exit_code == 0
  })
}

test "a journal that can't be opened starts no bridge" with scenarios {
  with_show(() => {
    write_file("journal", "set list")
    expect run_command(journaled) == CommandResult {
      exit_code: 2,
      stderr: "recall: the journal can't be opened: \"journal\": it isn't a folder\n",
    }

    expect Exec.calls.is_empty() and read_file("journal") == "set list"
  })
}

test "a damaged journal starts no bridge, and isn't overwritten" with scenarios {
  with_show(() => {
    kill_halfway(journaled)
    whole = read_file_bytes(journal_file) else panic("it was saved")
    var variants: List<List<u8>> = [whole + [0], List.filled(whole.size, u8(0))]
    for at in 0..whole.size {
      var flipped = copy whole
      flipped[at] ^= 1
      variants.append([flipped, copy whole[..at]])
    }

    for turn, damaged in variants {
      write_file(journal_file, damaged)
      expect run_command([journaled, undo, recovery][turn % 3])
        == CommandResult { exit_code: 2, stderr: "recall: the journal is damaged\n" }
      expect read_file_bytes(journal_file) == damaged
    }

    expect Exec.calls.size == 3
  })
}

test "a kill or exit 3 leaves a run unfinished, and then no recall starts" with scenarios {
  with_show(() => {
    if each(false, true) {
      kill_halfway(journaled)
    } else {
      Stage.plan_mishap(:monitor, "recall", :reject)
      fail_revert(each(Desk.all))
      expect run_next(journaled).exit_code == 3
    }

    scenarios.power_loss()
    started = Exec.calls.size
    expect run_next(journaled) == unfinished and run_next(undo) == unfinished
    expect Exec.calls.size == started
  })
}

test "a run that changed nothing, or was reverted, is finished" with scenarios {
  with_show(() => {
    Stage.plan_mishap(:monitor, each("read", "recall"), :reject)
    expect run_next(journaled).exit_code == 1
    expect run_next(journaled).exit_code == 0
  })
}

test "a cancel while the reverts are being saved sends no recall, and is finished" with scenarios {
  with_show(() => {
    Stage.slow_down(:monitor, "read", 1s)
    process = start_command(journaled)
    wait(500ms)
    set_disk_fault(:slow(1s))
    wait(1s * each(1, 2))
    process.signal(each(:int, :term))
    expect process.wait_for_exit(1m) == 1 and process.stderr() == canceled
    expect Stage.requests().all(((_, kind)) => kind == "read")
    expect run_next(journaled).exit_code == 0
  })
}

test "if the reverts can't be saved, no recall is sent" with scenarios {
  with_show(() => {
    Stage.slow_down(:monitor, "read", 1s)
    process = start_command(journaled)
    wait(500ms)
    set_disk_fault(each(:full, :error, :error_after(1)))  // The last leaves the new file in place.
    expect process.wait_for_exit(1m) == 1
    expect process.stderr().lines().last_items(2) is [cause, "No desk was changed."]
      and cause.starts_with("The reverts couldn't be saved: journal")
    expect Stage.requests().all(((_, kind)) => kind == "read" or kind == "exit")
  })
}

test "a save that fails at any step doesn't leave a run that sent nothing unfinished"
    with scenarios {
  with_show(() => {
    Stage.slow_down(:monitor, "read", 1s)
    process = start_command(journaled)
    wait(500ms)
    step = each(0..5)
    main_host().edit_disk((edit disk) => disk.failing_changes = [step])
    expect process.wait_for_exit(1m) == 1
    expect process.stderr().lines().size == 2 and Stage.heard() == soundcheck_mix()
    expect run_next(journaled).exit_code == 0
  })
}

test "if the last save fails, the exit code tells of the desks, and a success comes with a warning"
    with scenarios {
  with_show(() => {
    exit_code = each(0, 1, 3)
    if exit_code != 0 { Stage.plan_mishap(:monitor, "recall", :reject) }
    if exit_code == 3 { fail_revert(:foh) }
    Stage.slow_down(:monitor, "recall", 1s)
    process = start_command(journaled)
    wait(500ms)
    set_disk_fault(:full)
    expect process.wait_for_exit(1m) == exit_code
    expect process.stderr().starts_with("recall: the journal couldn't be brought up to date: ")
    if exit_code == 0 {
      expect process.stderr().lines() is [_, second] and second == advice
    } else {
      expect not process.stderr().contains(advice)
    }

    set_disk_fault(:ok)
    expect run_next(journaled) == unfinished and run_next(recovery) == recovered
    expect Stage.heard() == soundcheck_mix()
  })
}

test "however a run dies, a recovery leaves it whole or taken back, and undo knows which"
    with scenarios {
  set_time_limit(120s)
  with_show(() => {
    is_undo = each(false, true)
    if is_undo { expect run_next(journaled).exit_code == 0 }
    before = Stage.heard()
    if each(false, true) { Stage.plan_mishap(:monitor, "recall", :reject) }
    ran = simulate(() => run_next(if is_undo { undo } else { journaled }))
    was_confirmed = Stage.heard() != before and ran.exit_code is not (1 | 2 | 3)
    Stage.drop_plan()
    if each(false, true) { scenarios.power_loss() }
    if read_file_bytes(journal_file) is none {
      expect not Stage.requests().any(((_, kind)) => kind == "recall")
      expect run_next(recovery) == no_journal
    } else {
      expect run_next(recovery).exit_code == 0
    }

    wait(2h)

    // Only a run that said so may be taken back after its success, and no other run says so.
    if ran.stderr.contains(advice) { expect was_confirmed }
    was_warned = ran.stderr.contains(advice) or Stderr.write returned :failed(_)
    if ran.exit_code == 0 and not was_warned { expect Stage.heard() != before }
    if ran.exit_code is 1 | 2 | 3 { expect Stage.heard() == before }
    if Stage.heard() == show_mix() { expect run_next(undo) == undone }
    expect Stage.heard() == soundcheck_mix() and run_next(undo) == nothing_to_undo
  })
}
