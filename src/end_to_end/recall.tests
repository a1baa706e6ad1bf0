// A recall, and its reverts when a desk fails.
import exec
import sim
import server/scenarios { CommandResult, run_command, start_command, wait, write_file }
import ../desk { Desk }
import ../main { arguments, by_preamp, preamps, reason_for, show_mix, with_show }
import ../samples { show }
import ../stage { Mishap, Rig, Stage, Stray, soundcheck_mix }

with Stage = Rig.new()

test "a recall sets every desk, and each gain is its owner's" with scenarios {
  with_show(() => {
    expect run_command(arguments)
      == CommandResult { stdout: "All three desks confirmed the snapshot.\n" }
    expect Stage.heard() == show_mix()
  })
}

test "any snapshot is either refused, or heard with its owners' gains" with scenarios {
  // Each pair is for the vocal and the kick, and none leaves that preamp out.
  owners: [Desk?; 2] = [each(none, :foh, :monitor, :broadcast), each(:foh, :monitor, :broadcast)]
  gains: [[Int?; 2]; 3] = [[each(none, 31), 11], [each(none, 32), 12], [each(none, 33), 13]]
  var mix = soundcheck_mix(), is_valid = true
  for at, preamp in preamps {
    match owners[at] {
      some(owner) => match gains[Int(owner)][at] {
        some(gain) => mix[preamp] = "{gain}"
        none => is_valid = false
      }
      none => if gains.any(row => row[at] is not none) { is_valid = false }
    }
  }

  sections = Desk.all.map(desk => "\"{desk.name}\":\{\"gains\":{by_preamp(gains[Int(desk)])}}")
  with_show(() => {
    write_file("show.json", "\{\"owners\":{by_preamp(owners)},\"desks\":\{{sections.join(",")}}}")
    expect run_command(arguments).exit_code == if is_valid { 0 } else { 2 }
    expect Stage.heard() == if is_valid { mix } else { soundcheck_mix() }
  })
}

test "each desk has its own bridge, which is asked to exit at the end" with scenarios {
  with_show(() => {
    expect run_command("show.json --foh a --monitor b --broadcast c").exit_code == 0
    expect Exec.calls == [["a", "foh"], ["b", "monitor"], ["c", "broadcast"]]
    expect Exec.start_settings.all(start => start.error is :inherit)
    for desk in Desk.all {
      kinds = Stage.requests().filter(((asked, _)) => asked == desk).map(((_, kind)) => kind)
      expect kinds == ["read", "recall", "exit"]
    }
  })
}

test "a confirmed recall exits with 0 even if nobody reads its output" with scenarios {
  with_show(() => {
    process = start_command(arguments, has_piped_output: true)
    process.close_output()
    expect process.wait_for_exit(1m) == 0
    expect process.stderr().lines().last() == "All three desks confirmed the snapshot."
    expect Stage.heard() == show_mix()
  })
}

test "a mishap in the capture changes nothing" (desk: Desk, mishap: Mishap) with scenarios {
  with_show(() => {
    Stage.plan_mishap(desk, "read", mishap)
    expect run_command(arguments) == CommandResult {
      exit_code: 1,
      stderr: "{desk.name}: capture failed: {reason_for(mishap)}\nNo desk was changed.\n",
    }

    expect Stage.requests().all(((_, kind)) => kind == "read" or kind == "exit")
  })
}

test "a control that its desk doesn't report stops the recall" with scenarios {
  with_show(() => {
    write_file("show.json", show.replace(`"fader": -6`, `"talkback": true`))
    ran = run_command(arguments)
    expect ran.exit_code == 1 and ran.stdout == "" and Stage.take_changes().is_empty()
    expect ran.stderr.lines() == [
      `monitor: capture failed: its state has no "talkback", so that couldn't be reverted`,
      "No desk was changed.",
    ]
  })
}

test "a mishap in the recall reverts every desk, for good" (desk: Desk, mishap: Mishap)
    with scenarios {
  with_show(() => {
    Stage.plan_mishap(desk, "recall", mishap)
    expect run_command(arguments) == CommandResult {
      exit_code: 1,
      stderr: "{desk.name}: recall failed: {reason_for(mishap)}\nAll three desks were reverted.\n",
    }

    wait(2h)
    expect Stage.heard() == soundcheck_mix()
  })
}

test "a stale gain on another desk isn't heard after a revert" with scenarios {
  with_show(() => {
    Stage.show_stale_gain(:broadcast, "vocal", "45")
    Stage.slow_down(each(Desk.all), "revert", 1s)  // Each desk's revert has a turn at landing last.
    Stage.plan_mishap(:monitor, "recall", :reject)
    expect run_command(arguments).stderr.ends_with("All three desks were reverted.\n")
    expect Stage.heard() == soundcheck_mix()
  })
}

test "a revert survives one mishap, and a second is reported" (
  desk: Desk,
  mishap: Mishap,
  happens_twice: Bool,
) with scenarios {
  with_show(() => {
    Stage.plan_mishap(:monitor, "recall", :reject)
    Stage.plan_mishap(desk, "revert", mishap)
    if happens_twice { Stage.plan_mishap(desk, "revert", mishap) }
    ran = run_command(arguments)
    cause = "monitor: recall failed: {reason_for(:reject)}"
    if happens_twice {
      expect ran.exit_code == 3
      expect ran.stderr.lines() == [
        cause,
        "{desk.name}: revert failed: {reason_for(mishap)}",
        "THE DESKS MAY DISAGREE. Check by hand: {desk.name}.",
      ]
    } else {
      expect ran
        == CommandResult { exit_code: 1, stderr: "{cause}\nAll three desks were reverted.\n" }
      expect Stage.heard() == soundcheck_mix()
    }
  })
}

test "a bridge that exits at its revert is replaced, and the next one confirms it" with scenarios {
  with_show(() => {
    Stage.plan_mishap(:broadcast, "recall", :reject)
    Stage.plan_mishap(:monitor, "revert", :crash)
    expect run_command(arguments) == CommandResult {
      exit_code: 1,
      stderr: "broadcast: recall failed: {reason_for(:reject)}\nAll three desks were reverted.\n",
    }

    expect Exec.calls[3..] == [["bridge", "monitor"]] and Stage.heard() == soundcheck_mix()
  })
}

test "stray lines change neither the report nor the mix" (strays: [(Desk, Stray)], rejecting: Desk?)
    with scenarios {
  with_show(() => {
    for (desk, stray) in strays { Stage.plan_stray(desk, stray) }
    if rejecting is some(desk) {
      Stage.plan_mishap(desk, "recall", :reject)
      expect run_command(arguments) == CommandResult {
        exit_code: 1,
        stderr: "{desk.name}: recall failed: {reason_for(:reject)}\nAll three desks were reverted.\n",
      }

      expect Stage.heard() == soundcheck_mix()
    } else {
      expect run_command(arguments).exit_code == 0
      expect Stage.heard() == show_mix()
    }
  })
}

test "whatever goes wrong, the exit code tells the truth about the mix" (
  plan: [(Desk, Bool, Mishap)],
) with scenarios {
  with_show(() => {
    for (desk, is_revert, mishap) in plan {
      Stage.plan_mishap(desk, if is_revert { "revert" } else { "recall" }, mishap)
    }

    exit_code = run_command(arguments).exit_code
    wait(2h)
    expect (exit_code == 0) == plan.all(((_, is_revert, _)) => is_revert)
    match exit_code {
      0 => expect Stage.heard() == show_mix()
      1 => expect Stage.heard() == soundcheck_mix()
      else => expect exit_code == 3 and Desk.all.all(desk => Stage.requests().has((desk, "revert")))
    }
  })
}

test "whatever befalls the processes and pipes, the exit code tells the truth" with scenarios {
  with_show(() => {
    if each(false, true) { Stage.plan_mishap(:monitor, "recall", :reject) }

    // The tool's own death is left out, since the captured states are only in its memory.
    ran = simulate(except: [:crash, :power_loss], () => run_command(arguments))
    wait(2h)
    match ran.exit_code {
      0 => expect Stage.heard() == show_mix()
      1 => expect Stage.heard() == soundcheck_mix()
      2 => expect Exec.calls.is_empty() and sim.had_generated_fault()
      else => {
        expect ran.exit_code == 3 and sim.had_generated_fault()
        expect ran.stderr.contains("THE DESKS MAY DISAGREE.") or Stderr.write returned :failed(_)
      }
    }
  })
}
