// Desks that are slow, and a tool that stalls.
import server/scenarios { run_command, start_command, wait }
import ../desk { Desk }
import ../main { arguments, show_mix, with_show }
import ../stage { Rig, Stage, soundcheck_mix }

with Stage = Rig.new()

test "a desk has 5s to answer, unless it's given longer" with scenarios {
  (delay, option, exit_code): (Duration, Str, Int) =
    each((4900ms, "", 0), (5100ms, "", 1), (5100ms, "--timeout 6s", 0))

  with_show(() => {
    Stage.slow_down(:broadcast, "recall", delay)
    expect run_command("{arguments} {option}").exit_code == exit_code
  })
}

test "the desks work at the same time, so three that hang cost one timeout" with scenarios {
  with_show(() => {
    for desk in Desk.all { Stage.plan_mishap(desk, "recall", :hang) }
    began = Clock.monotonic()
    expect run_command("{arguments} --timeout 2s").stderr.count("it timed out") == 3
    expect 2s <= Clock.monotonic() - began < 3s
  })
}

test "a slow desk's recall can't land after the reverts" (slow: Desk, failing: Desk)
    with scenarios {
  with_show(() => {
    Stage.slow_down(slow, "recall", 4s)
    Stage.plan_mishap(failing, "recall", :reject)
    process = start_command(arguments)
    wait(3900ms)
    expect not Stage.requests().any(((_, kind)) => kind == "revert")
    expect process.wait_for_exit(1m) == 1
    expect Stage.heard() == soundcheck_mix()
  })
}

test "a state that comes as its time runs out is either good for a recall, or changes nothing"
    with scenarios {
  with_show(() => {
    Stage.slow_down(:monitor, "read", 5s + 1ms * each(-10..=10))
    ran = run_command(arguments)
    if ran.exit_code == 0 {
      expect Stage.heard() == show_mix()
    } else {
      expect ran.stderr == "monitor: capture failed: it timed out\nNo desk was changed.\n"
      expect not Stage.requests().any(((_, kind)) => kind == "recall")
    }
  })
}

test "however long the tool stalls, and whenever, desks that answer in time are recalled"
    with scenarios {
  with_show(() => {
    slow = each(Desk.all)
    for kind in ["read", "recall"] { Stage.slow_down(slow, kind, 4s) }
    process = start_command(arguments)
    wait(1s * each(1..8))
    process.signal(:stop)
    wait(each(2s, 1m))
    process.signal(:cont)
    expect process.wait_for_exit(1m) == 0
    expect Stage.heard() == show_mix()
  })
}

test "a stall doesn't cost a desk the first try of its revert" with scenarios {
  with_show(() => {
    Stage.plan_mishap(:monitor, "recall", :reject)
    Stage.slow_down(each(Desk.all), "revert", 4s)
    process = start_command(arguments)
    wait(1s)
    process.signal(:stop)
    wait(1m)
    process.signal(:cont)
    expect process.wait_for_exit(1m) == 1
    expect Stage.requests().count(((_, kind)) => kind == "revert") == 3
    expect Stage.heard() == soundcheck_mix()
  })
}
