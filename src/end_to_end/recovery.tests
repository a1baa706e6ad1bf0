// Putting the desks back with --recover.
import exec
import unix
import server/scenarios { main_host, run_command, set_disk_fault, start_command, wait, write_file }
import ../desk { Desk }
import ../main {
  fail_revert, in_use, journal_file, journaled, kill_halfway, no_journal, nothing_to_recover,
  nothing_to_undo, reason_for, recovered, recovery, run_and_list, run_next, show_mix, undo,
  unfinished, with_show,
}
import ../stage { Mishap, Rig, Stage, soundcheck_mix }

with Stage = Rig.new()

fn disk_contents() -> (Map<Text, List<u8>>, Map<Text, Bool>) {
  main_host().edit_disk(disk => (disk.files, disk.folders))
}

test "a recovery puts back a recall that was killed halfway, and reads no state" with scenarios {
  with_show(() => {
    Stage.show_stale_gain(:broadcast, "vocal", "45")
    kill_halfway(journaled)
    expect Stage.heard() != soundcheck_mix() and Stage.heard() != show_mix()
    Stage.slow_down(each(Desk.all), "revert", 1s)
    expect run_and_list(recovery) == (recovered, Desk.all.map(desk => (desk, "revert")))
    wait(2h)
    expect Stage.heard() == soundcheck_mix()
    expect run_next(recovery) == nothing_to_recover
    expect run_next(journaled).exit_code == 0
  })
}

test "with nothing unfinished, a recovery starts no bridge" with scenarios {
  with_show(() => {
    expect run_next(journaled).exit_code == 0
    expect run_next(recovery) == nothing_to_recover
    expect Exec.calls.size == 3
  })
}

test "a recovery with the wrong folder gives no all clear, and makes nothing" with scenarios {
  with_show(() => {
    Stage.plan_mishap(:monitor, "recall", :reject)
    fail_revert(:monitor)
    expect run_next(journaled).exit_code == 3
    write_file("other/setlist.txt", "intro\n")
    folder = each("jornal", "gig/journal", "other")
    before = disk_contents()
    expect run_next(recovery.replace("journal journal", "journal {folder}")) == no_journal
    expect disk_contents() == before and Exec.calls.size == 3
    expect run_next(recovery) == recovered
  })
}

test "a folder holds no journal until a recall's states have been saved there" with scenarios {
  with_show(() => {
    expect run_next(undo) == nothing_to_undo and run_next(recovery) == no_journal

    Stage.plan_mishap(:monitor, "read", :hang)
    first = start_command(journaled)
    wait(1s)
    expect run_command(recovery) == in_use
    expect first.wait_for_exit(1m) == 1 and run_next(recovery) == no_journal

    kill_halfway(journaled)
    scenarios.remove_file(journal_file)
    expect run_next(recovery) == no_journal and Exec.calls.size == 6
  })
}

test "each exit 3 narrows the recovery to the desks that it says to check" with scenarios {
  with_show(() => {
    Stage.plan_mishap(:monitor, "recall", :reject)
    for desk in [Desk.foh, :broadcast] { fail_revert(desk) }
    expect run_next(journaled).stderr.ends_with("Check by hand: foh, broadcast.\n")

    fail_revert(:broadcast)
    (ran, requests) = run_and_list(recovery)
    expect requests == [(:foh, "revert"), (:broadcast, "revert"), (:broadcast, "revert")]
    expect ran.exit_code == 3
      and ran.stdout == ""
      and ran.stderr.lines() == [
        "broadcast: revert failed: {reason_for(:reject)}",
        "THE DESKS MAY DISAGREE. Check by hand: broadcast.",
      ]

    expect run_next(journaled) == unfinished
    started = Exec.calls.size
    expect run_and_list(recovery) == (recovered, [(:broadcast, "revert")])
    expect Exec.calls.size == started + 1
  })
}

test "a recovery survives one mishap" (desk: Desk, mishap: Mishap) with scenarios {
  with_show(() => {
    kill_halfway(journaled)
    Stage.plan_mishap(desk, "revert", mishap)
    expect run_next(recovery) == recovered
    expect Stage.heard() == soundcheck_mix()
  })
}

test "a recovery ignores signals, and keeps other runs out" with scenarios {
  with_show(() => {
    kill_halfway(journaled)
    Stage.forget_ids()
    Stage.slow_down(:foh, "revert", 4s)
    process = start_command(recovery)
    wait(1s)
    process.signal(each(unix.SignalKind.all.filter(kind => kind.can_be_received)))
    expect run_command(recovery) == in_use and run_command(journaled) == in_use
    expect process.wait_for_exit(1m) == 0 and process.stderr() == ""
    expect Stage.heard() == soundcheck_mix()
  })
}

test "a recovery that can't be noted says so, and can be run again" with scenarios {
  with_show(() => {
    kill_halfway(journaled)
    set_disk_fault(:full)
    ran = run_next(recovery)
    expect ran.exit_code == 0 and ran.stdout == recovered.stdout
    expect ran.stderr.starts_with("recall: the journal couldn't be brought up to date: ")
    expect ran.stderr.lines().size == 1
    set_disk_fault(:ok)
    expect run_next(recovery) == recovered
  })
}

test "however a recovery dies, it can be run again" with scenarios {
  with_show(() => {
    kill_halfway(journaled)
    _ = simulate(() => run_next(recovery))
    expect run_next(recovery).exit_code == 0
    wait(2h)
    expect Stage.heard() == soundcheck_mix() and run_next(undo) == nothing_to_undo
  })
}

test "once there's nothing to recover, a power cut doesn't bring it back" with scenarios {
  with_show(() => {
    kill_halfway(journaled)
    set_disk_fault(:error_after(2))  // The new file is in place, but its name isn't synced.
    expect run_next(recovery).stderr.contains("couldn't be brought up to date")
    set_disk_fault(:ok)
    expect run_next(recovery) == nothing_to_recover
    scenarios.power_loss()
    expect run_next(recovery) == nothing_to_recover
  })
}
