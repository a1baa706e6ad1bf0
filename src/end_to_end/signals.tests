// Canceling a run, and the signals that are ignored.
import sim
import unix
import server/scenarios { start_command, wait }
import ../desk { Desk }
import ../main { arguments, canceled, reason_for, show_mix, with_show }
import ../stage { Mishap, Rig, Stage, soundcheck_mix }

with Stage = Rig.new()

test "Ctrl-C cancels a recall while the states are being read" with scenarios {
  with_show(() => {
    Stage.slow_down(:monitor, "read", 4s)
    process = start_command(arguments)
    wait(1s)
    process.signal(:int)
    expect process.wait_for_exit(1m) == 1
    expect process.stderr() == canceled
    expect Stage.heard() == soundcheck_mix()
  })
}

test "only SIGINT and SIGTERM cancel a run" with scenarios {
  with_show(() => {
    signal = each(unix.SignalKind.all.filter(kind => kind.can_be_received))
    Stage.slow_down(:monitor, "read", 4s)
    process = start_command(arguments)
    wait(1s)
    process.signal(signal)
    expect process.wait_for_exit(1m) == if signal is :int | :term { 1 } else { 0 }
  })
}

test "a signal at any moment cancels the run just if no recall has gone out" with scenarios {
  sim.set_max_delay(0ms)  // So that a recall reaches its desk the moment that it's sent.
  with_show(() => {
    Stage.slow_down(each(Desk.all), "read", 100ms)
    Stage.slow_down(:foh, "recall", 1s)
    process = start_command(arguments)
    wait(1ms * each(90..=110))
    was_sent = Stage.requests().any(((_, kind)) => kind == "recall")
    process.signal(each(:int, :term))
    exit_code = process.wait_for_exit(1m)
    wait(2h)
    if was_sent {
      expect exit_code == 0 and Stage.heard() == show_mix()
    } else {
      expect exit_code == 1 and process.stderr() == canceled
      expect Stage.requests().all(((_, kind)) => kind == "read")
    }
  })
}

test "a canceled run ends at once, and blames just the desks that had failed" (
  mishaps: [Mishap?; 2],
) with scenarios {
  with_show(() => {
    var report = ""
    for at, desk in [Desk.foh, :broadcast] {
      mishap = mishaps[at] else continue
      Stage.plan_mishap(desk, "read", mishap)
      if mishap is :hang | :land_late { continue }
      report.add("{desk.name}: capture failed: {reason_for(mishap)}\n")
    }

    Stage.plan_mishap(:monitor, "read", :hang)
    process = start_command(arguments)
    wait(1s)
    process.signal(:term)
    expect process.wait_for_exit(500ms) == 1
    expect process.stderr() == report + canceled
    wait(2h)

    // They were killed, not asked to exit.
    expect Stage.requests().all(((_, kind)) => kind == "read")
  })
}

test "after a failed capture, Ctrl-C ends the wait for a bridge to exit" with scenarios {
  with_show(() => {
    Stage.plan_mishap(:foh, "read", :reject)
    Stage.slow_down(:monitor, "exit", 1h)
    process = start_command(arguments)
    wait(1s)
    process.signal(:int)
    expect process.wait_for_exit(500ms) == 1
    expect process.stderr()
      == "foh: capture failed: {reason_for(:reject)}\nNo desk was changed.\n{canceled}"
  })
}

test "after a recall, Ctrl-C is ignored even while a bridge is slow to exit" with scenarios {
  with_show(() => {
    is_rejected = each(false, true)
    if is_rejected { Stage.plan_mishap(:foh, "recall", :reject) }
    Stage.slow_down(:monitor, "exit", 4s)
    began = Clock.monotonic()
    process = start_command(arguments)
    wait(1s)
    process.signal(:int)
    expect process.wait_for_exit(1m) == if is_rejected { 1 } else { 0 }
    expect Clock.monotonic() - began >= 4s and not process.stderr().contains("canceled")
  })
}

test "a signal can't leave the desks half recalled" with scenarios {
  with_show(() => {
    Stage.plan_mishap(:monitor, "recall", :hang)
    process = start_command(arguments)
    signal = each(unix.SignalKind.all.filter(kind => kind.can_be_received))
    for _ in 0..2 {
      wait(1s)
      process.signal(signal)
    }

    expect process.wait_for_exit(1m) == 1
    expect process.stderr()
      == "monitor: recall failed: it timed out\nAll three desks were reverted.\n"
    expect Stage.heard() == soundcheck_mix()
  })
}
