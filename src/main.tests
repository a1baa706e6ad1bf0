// These tests run the real main on a simulated machine.
import exec
import unix
import server/scenarios { CommandResult, run_command, start_command, wait, write_file }
import ./desk { Desk }
import ./samples { show }
import ./stage { Mishap, Mix, Rig, Stage, soundcheck_mix }

with Stage = Rig.new()

const arguments = "show.json --foh bridge --monitor bridge --broadcast bridge"

fn with_show(story: fn()) {
  scenarios.run(
    main,
    autostart: false,
    files: [("show.json", show)],
    other_programs: _ => stage.bridge(),
    story,
  )
}

fn show_mix() -> Mix {
  Map.of_pairs([
    ("vocal", "31.50"),
    ("kick", "12"),
    ("foh fader", "-3"),
    ("foh eq", "[80,0.70]"),
    ("monitor fader", "-6"),
    ("broadcast mute", "false"),
  ])
}

table reason_for(mishap: Mishap) -> Str {
  :reject             => `the desk rejected it: "locked"`
  :crash              => "its bridge exited with code 9"
  :hang or :land_late => "it timed out"
  :babble             => "its bridge gave a bad answer: must be JSON, but has a syntax error at byte 0"
}

test "a recall sets every desk, and each gain is its owner's" with scenarios {
  with_show(() => {
    expect run_command(arguments)
      == CommandResult { stdout: "All three desks confirmed the snapshot.\n" }
    expect Stage.heard() == show_mix()
  })
}

test "a confirmed recall exits with 0 even if nobody reads its output" with scenarios {
  with_show(() => {
    process = start_command(arguments, has_piped_output: true)
    process.close_output()
    expect process.wait_for_exit(1m) == 0
    expect process.stderr().lines().last() == "All three desks confirmed the snapshot."
    expect Stage.heard() == show_mix()
  })
}

test "a mishap in the capture changes nothing" (desk: Desk, mishap: Mishap) with scenarios {
  with_show(() => {
    Stage.plan_mishap(desk, "read", mishap)
    expect run_command(arguments) == CommandResult {
      exit_code: 1,
      stderr: "{desk.name}: capture failed: {reason_for(mishap)}\nNo desk was changed.\n",
    }

    expect Stage.requests().all(((_, kind)) => kind == "read")
  })
}

test "a mishap in the recall reverts every desk, for good" (desk: Desk, mishap: Mishap)
    with scenarios {
  with_show(() => {
    Stage.plan_mishap(desk, "recall", mishap)
    expect run_command(arguments) == CommandResult {
      exit_code: 1,
      stderr: "{desk.name}: recall failed: {reason_for(mishap)}\nAll three desks were reverted.\n",
    }

    wait(2h)
    expect Stage.heard() == soundcheck_mix()
  })
}

test "a revert survives one mishap, and a second is reported" (
  desk: Desk,
  mishap: Mishap,
  happens_twice: Bool,
) with scenarios {
  with_show(() => {
    Stage.plan_mishap(:monitor, "recall", :reject)
    Stage.plan_mishap(desk, "revert", mishap)
    if happens_twice { Stage.plan_mishap(desk, "revert", mishap) }
    ran = run_command(arguments)
    cause = "monitor: recall failed: {reason_for(:reject)}"
    if happens_twice {
      expect ran.exit_code == 3
      expect ran.stderr.lines() == [
        cause,
        "{desk.name}: revert failed: {reason_for(mishap)}",
        "THE DESKS MAY DISAGREE. Check by hand: {desk.name}.",
      ]
    } else {
      expect ran
        == CommandResult { exit_code: 1, stderr: "{cause}\nAll three desks were reverted.\n" }
      expect Stage.heard() == soundcheck_mix()
    }
  })
}

test "whatever goes wrong, the exit code tells the truth about the mix" (
  plan: [(Desk, Bool, Mishap)],
) with scenarios {
  with_show(() => {
    for (desk, is_revert, mishap) in plan {
      Stage.plan_mishap(desk, if is_revert { "revert" } else { "recall" }, mishap)
    }

    exit_code = run_command(arguments).exit_code
    wait(2h)
    expect (exit_code == 0) == plan.all(((_, is_revert, _)) => is_revert)
    match exit_code {
      0 => expect Stage.heard() == show_mix()
      1 => expect Stage.heard() == soundcheck_mix()
      else => expect exit_code == 3 and Desk.all.all(desk => Stage.requests().has((desk, "revert")))
    }
  })
}

test "a signal can't leave the desks half recalled" with scenarios {
  with_show(() => {
    Stage.plan_mishap(:monitor, "recall", :hang)
    process = start_command(arguments)
    signal: unix.SignalKind = each(:int, :term, :hup, :quit)
    for _ in 0..2 {
      wait(1s)
      process.signal(signal)
    }

    expect process.wait_for_exit(1m) == 1
    expect process.stderr()
      == "monitor: recall failed: it timed out\nAll three desks were reverted.\n"
    expect Stage.heard() == soundcheck_mix()
  })
}

test "the desks work at the same time, so three that hang cost one timeout" with scenarios {
  with_show(() => {
    for desk in Desk.all { Stage.plan_mishap(desk, "recall", :hang) }
    began = Clock.monotonic()
    expect run_command("{arguments} --timeout 2s").stderr.count("it timed out") == 3
    expect 2s <= Clock.monotonic() - began < 3s
  })
}

test "a bad command line or snapshot starts no bridge" with scenarios {
  with_show(() => {
    expect run_command("show.json --foh bridge").exit_code == 2
    expect run_command("{arguments} --timeout 0s").exit_code == 2
    expect run_command(arguments.replace("show", "x"))
      == CommandResult { exit_code: 2, stderr: "recall: \"x.json\": no such file or folder\n" }

    write_file("show.json", show.replace(`, "kick": 12`, ""))
    expect run_command(arguments) == CommandResult {
      exit_code: 2,
      stderr: "recall: invalid snapshot: monitor owns \"kick\", but has no gain for it\n",
    }

    expect Exec.calls.is_empty()
  })
}
