// Taking recalls back with --undo and --steps.
import exec
import server/scenarios {
  CommandResult, read_file_bytes, run_command, start_command, wait, write_file,
}
import ../desk { Desk }
import ../main {
  canceled, fail_revert, in_use, journal_file, journaled, kill_halfway, nothing_to_undo, reason_for,
  recall_cues, recovered, recovery, run_and_list, run_next, undo, undone, unfinished, with_show,
}
import ../samples { show }
import ../stage { Change, Rig, Stage, soundcheck_mix }

with Stage = Rig.new()

test "an undo takes back just what the recall set, at its owner's reading" with scenarios {
  with_show(() => {
    Stage.show_stale_gain(:broadcast, "vocal", "45")
    Stage.show_stale_gain(:foh, "kick", "46")
    expect run_next(journaled).exit_code == 0
    Stage.move_by_hand("foh eq", "[100,0.70]")
    Stage.move_by_hand("foh fader", "2")
    Stage.slow_down(each(Desk.all), "recall", 1s)
    expect run_next(undo) == undone

    var expected = soundcheck_mix()
    expected["foh eq"] = "[100,0.70]"
    expect Stage.heard() == expected
    expect run_and_list(undo) == (nothing_to_undo, []) and Exec.calls.size == 6
  })
}

test "each undo goes one recall further back, for the latest ten" with scenarios {
  with_show(() => {
    recall_cues(12)

    // This one isn't confirmed, so it doesn't push out the oldest.
    kill_halfway(journaled)
    expect run_next(recovery) == recovered
    for fader in reverse 2..12 {
      expect run_next(undo) == undone
      expect Stage.heard().get("foh fader") == "{fader}"
    }

    expect run_next(undo) == nothing_to_undo
  })
}

test "several steps are one read and one recall a desk, and the next undo goes on from there"
    with scenarios {
  with_show(() => {
    recall_cues(11)
    steps = each(1, 3, 10)
    requests: List<(Desk, Text)> = Desk.all.flat_map(desk => [(desk, "read"), (desk, "recall")])
    expect run_and_list("{undo} --steps {steps}") == (undone, requests)
    expect Stage.heard().get("foh fader") == "{11 - steps}"
    if steps == 10 {
      expect run_next(undo) == nothing_to_undo
    } else {
      expect run_next(undo) == undone and Stage.heard().get("foh fader") == "{10 - steps}"
    }
  })
}

test "with too few recalls left, an undo says how many and starts no bridge" with scenarios {
  (left, message) = each(
    (0, "There is nothing to undo."),
    (1, "Only 1 can be undone."),
    (3, "Only 3 can be undone."),
  )

  with_show(() => {
    recall_cues(left)
    saved = read_file_bytes(journal_file)
    expect run_next("{undo} --steps 4") == CommandResult { exit_code: 2, stderr: "{message}\n" }
    expect Exec.calls.size == 3 * left and read_file_bytes(journal_file) == saved
  })
}

test "a journal in use or an unfinished run is refused before the recalls are counted"
    with scenarios {
  with_show(() => {
    recall_cues(each(0, 1))
    Stage.forget_ids()
    Stage.plan_mishap(:monitor, "recall", :hang)
    process = start_command(journaled)
    wait(1s)
    expect run_command("{undo} --steps 3") == in_use
    process.signal(:kill)
    _ = process.wait_for_exit(1s)
    expect run_command("{undo} --steps 3") == unfinished
  })
}

test "an undo that isn't confirmed is put back, and can be tried again, singly or together"
    with scenarios {
  (steps, command): (Int, Text) = each((1, undo), (3, "{undo} --steps 3"))
  with_show(() => {
    recall_cues(steps)
    before = Stage.heard()
    expect before.get("foh fader") == "{steps}"
    match each("rejected", "not reverted", "killed", "canceled") {
      "rejected" => {
        Stage.plan_mishap(:foh, "recall", :reject)
        expect run_next(command) == CommandResult {
          exit_code: 1,
          stderr: "foh: recall failed: {reason_for(:reject)}\nAll three desks were reverted.\n",
        }
      }
      "not reverted" => {
        Stage.plan_mishap(:foh, "recall", :reject)
        fail_revert(:monitor)
        expect run_next(command).exit_code == 3 and run_next(recovery) == recovered
      }
      "killed" => {
        kill_halfway(command)
        expect run_next(command) == unfinished and run_next(recovery) == recovered
      }
      else => {
        Stage.forget_ids()
        Stage.plan_mishap(:foh, "read", :hang)
        process = start_command(command)
        wait(1s)
        process.signal(:int)
        expect process.wait_for_exit(1m) == 1 and process.stderr() == canceled
      }
    }

    expect Stage.heard() == before
    for retry in each<List<Text>>([command], List.filled(steps, undo)) {
      expect run_next(retry) == undone
    }

    expect Stage.heard() == soundcheck_mix() and run_next(undo) == nothing_to_undo
  })
}

test "a gain that changed owners is put back through the desk that the steps sent it to"
    with scenarios {
  with_show(() => {
    recall_cues(1)
    write_file("show.json", show.replace(`"vocal": "foh"`, `"vocal": "broadcast"`))
    expect run_next(journaled).exit_code == 0
    before = Stage.heard()
    Stage.show_stale_gain(:broadcast, "vocal", "45")
    _ = Stage.take_changes()
    if each(false, true) {
      kill_halfway("{undo} --steps 2")
      expect run_next(recovery) == recovered
    } else {
      Stage.plan_mishap(:monitor, "recall", :reject)
      expect run_next("{undo} --steps 2").exit_code == 1
    }

    expect Stage.heard() == before
    expect Stage.take_changes().filter(change => change.name == "vocal")
      == ["20.0", "33"].map(value => Change { desk: :foh, name: "vocal", value })
  })
}

test "however an undo of several steps dies, all of them are taken back or none" with scenarios {
  set_time_limit(120s)
  with_show(() => {
    recall_cues(2)
    before = Stage.heard()
    jump = "{undo} --steps 2"
    _ = Stage.take_changes()
    _ = simulate(() => run_next(jump))
    if each(false, true) { scenarios.power_loss() }
    expect run_next(recovery).exit_code == 0
    wait(2h)
    if Stage.heard() == before { expect run_next(jump) == undone }
    expect Stage.heard() == soundcheck_mix() and run_next(undo) == nothing_to_undo

    // The first cue's fader is the scene in between.
    expect not Stage.take_changes().has(Change { desk: :foh, name: "foh fader", value: "1" })
  })
}
