import exec { FakeExec, FakeStreams, Script, ScriptStep, Scripts }
import sim
import ./desk { Fault }

with Exec, Scripts = FakeExec.new(), Net = FakeStreams.new()

const state = `{"type":"state"}` + "\n"
const recalled = `{"type":"recalled"}` + "\n"
const reverted = `{"type":"reverted"}` + "\n"
const rejected = `{"type":"rejected","reason":"locked"}` + "\n"
const locked: Answer = :failed(:rejected("locked"))
const asked: ScriptStep = :read_until("\n")

fn with_bridges(story: fn(edit Bridges)) {
  var bridges = Bridges.new(PerDesk { foh: "foh", monitor: "monitor", broadcast: "broadcast" }, 5s)
  story(edit bridges)
  bridges.close()
}

fn Bridges.ask(edit self, desk: Desk, request: Request) -> Answer? {
  @queue(desk, request)
  @answer(desk)
}

test "an answer may come in pieces, and a bridge may idle between requests" {
  steps: List<ScriptStep> = [
    asked,
    :stdout(recalled[..5]),
    :sleep(4s),
    :stdout(recalled[5..]),
    asked,
    :stdout(reverted),
    :read_to_end,
  ]
  Exec.register("foh", Script { steps })
  with_bridges((edit bridges) => {
    expect bridges.ask(:foh, :recall(Settings {})) == :confirmed
    _ = tasks.sleep(1m)
    expect bridges.ask(:foh, :revert(Settings {})) == :confirmed
  })

  expect Exec.calls == [["foh"]]
}

test "a bridge that hangs, crashes or babbles is replaced for the next request" {
  (steps, fault): (List<ScriptStep>, Fault) = each(
    ([asked, :sleep(6s), :stdout(recalled)], :timed_out),
    ([asked, :stdout(recalled[..5])], :exited(7)),
    ([asked, :stdout(reverted), :read_to_end], :garbled("it's the answer to another request")),
    ([asked, :stdout("x".repeat(2 << 20)), :read_to_end], :garbled("the line is too long")),
  )

  Exec.register_once("foh", Script { steps, code: 7 })
  Exec.register("foh", Script { steps: [asked, :stdout(reverted), :read_to_end] })
  with_bridges((edit bridges) => {
    expect bridges.ask(:foh, :recall(Settings {})) == :failed(fault)
    expect bridges.ask(:foh, :revert(Settings {})) == :confirmed
  })

  expect Exec.calls == [["foh"], ["foh"]]
}

test "a bridge that babbles is killed at once, so that the reverts needn't wait for it" {
  Exec.register("foh", Script { steps: [asked, :stdout("?\n"), :sleep(1h)], ignores_signals: true })
  with_bridges((edit bridges) => {
    began = Clock.monotonic()
    expect bridges.ask(:foh, :recall(Settings {})) is some(:failed(:garbled(_)))
    expect Clock.monotonic() - began < 100ms and not bridges.running.has(:foh)
  })
}

test "a crash while another desk is at work undoes the confirmation of a recall, but not a revert" {
  (request, line, answer): (Request, Text, Answer) = each(
    (:recall(Settings {}), recalled, :failed(:exited(7))),
    (:revert(Settings {}), reverted, :confirmed),
  )

  Exec.register("foh", Script { steps: [asked, :stdout(line), :sleep(1s)], code: 7 })
  Exec.register("monitor", Script { steps: [asked, :sleep(2s), :stdout(line), :read_to_end] })
  with_bridges((edit bridges) => {
    bridges.queue(:monitor, request)
    expect bridges.ask(:foh, request) == answer
    expect bridges.answer(:monitor) == :confirmed
  })
}

test "a bridge that won't exit is killed after the timeout" {
  Exec.register("foh", Script { steps: [asked, :stdout(recalled), :sleep(1h)] })
  began = Clock.monotonic()
  with_bridges((edit bridges) => { expect bridges.ask(:foh, :recall(Settings {})) == :confirmed })
  expect 5s <= Clock.monotonic() - began < 6s
}

test "what a bridge writes between its answer and the next request is dropped" {
  stray: Text = each("ready\n", recalled, recalled[..5], recalled.repeat(20_000))
  delay = each(0s, 3ms)
  (line, answer): (Text, Answer) = each((recalled, :confirmed), (rejected, locked))
  steps: List<ScriptStep> = [
    asked,
    :stdout(state),
    :sleep(delay),
    :stdout(stray),
    asked,
    :stdout(line),
    :read_to_end,
  ]
  Exec.register("foh", Script { steps })
  with_bridges((edit bridges) => {
    expect bridges.ask(:foh, :read) == :captured(Settings {})
    _ = tasks.sleep(10ms)  // The tool is busy, and reads nothing.
    expect bridges.ask(:foh, :recall(Settings {})) == answer
  })

  expect Exec.calls == [["foh"]]
  expect Exec.stdin_of(0) == Request.read.line() + Request.recall(Settings {}).line()
}

test "a stray line can't confirm a revert, even while another bridge fails to start" {
  steps: List<ScriptStep> = [
    asked,
    :stdout(recalled),
    :sleep(3ms),
    :stdout(reverted),
    asked,
    :stdout(rejected),
    :read_to_end,
  ]
  Exec.register("foh", Script { steps })
  Exec.register("monitor", Script { runnable: false })
  with_bridges((edit bridges) => {
    expect bridges.ask(:foh, :recall(Settings {})) == :confirmed
    _ = tasks.sleep(10ms)
    bridges.queue(:monitor, :revert(Settings {}))
    expect bridges.ask(:foh, :revert(Settings {})) == locked
    expect bridges.answer(:monitor) == :failed(:unreachable("it isn't a program"))
  })
}

test "a bridge may answer as soon as it has a request's last brace" {
  steps: List<ScriptStep> = [
    asked,
    :stdout(state),
    :read_until(`"controls":{}}`),
    :stdout(recalled),
    :read_to_end,
  ]
  Exec.register("foh", Script { steps })
  with_bridges((edit bridges) => {
    expect bridges.ask(:foh, :read) == :captured(Settings {})
    expect bridges.ask(:foh, :recall(Settings {})) == :confirmed
  })
}

test "a new bridge's first line is its answer, however early it comes" {
  Exec.register("foh", Script { steps: [:stdout("ready\n"), asked, :stdout(state), :read_to_end] })
  with_bridges((edit bridges) => {
    expect bridges.ask(:foh, :read) is some(:failed(:garbled(_)))
  })
}

test "a bridge that fails and then exits keeps its first fault" {
  request: Request = each(:read, :recall(Settings {}), :revert(Settings {}))
  (line, answer): (Text, Answer) = each((rejected, locked), ("\{\n", Request.read.answer_in("\{")))

  // The monitor is slow, so that the exit is seen before the answer is given.
  Exec.register("foh", Script { steps: [asked, :stdout(line), :sleep(1s)], code: 7 })
  Exec.register("monitor", Script { steps: [asked, :sleep(2s), :stdout(rejected), :read_to_end] })
  with_bridges((edit bridges) => {
    bridges.queue(:monitor, request)
    expect bridges.ask(:foh, request) == answer
  })
}

test "a bridge that died after its state was read fails the recall, and isn't replaced for it" {
  Exec.register("foh", Script { steps: [asked, :stdout(state), :sleep(1s)], code: 7 })
  with_bridges((edit bridges) => {
    expect bridges.ask(:foh, :read) == :captured(Settings {})
    _ = tasks.sleep(2s)
    expect bridges.ask(:foh, :recall(Settings {})) == :failed(:exited(7))
  })

  expect Exec.calls == [["foh"]]
}

test "a bridge that never stops writing times out, and holds up no other" {
  chatter = List.filled(3000, 0).flat_map(_ => [ScriptStep.stdout("busy\n"), :sleep(2ms)])
  Exec.register("foh", Script { steps: [asked, :stdout(state)] + chatter })
  steps: List<ScriptStep> = [asked, :stdout(state), asked, :stdout(recalled), :read_to_end]
  Exec.register("monitor", Script { steps })
  with_bridges((edit bridges) => {
    for desk in [Desk.monitor, :foh] { expect bridges.ask(desk, :read) == :captured(Settings {}) }
    bridges.queue(:monitor, :recall(Settings {}))
    expect bridges.ask(:foh, :recall(Settings {})) == :failed(:timed_out)
    expect bridges.answer(:monitor) == :confirmed
  })
}

test "a bridge isn't taken to be quiet just because another's output came first" {
  sim.set_max_delay(0ms)  // The two take turns to write, a millisecond apart.
  chatter = List.filled(3000, 0).flat_map(_ => [ScriptStep.sleep(2ms), :stdout(recalled)])
  Exec.register("foh", Script { steps: [asked, :stdout(state)] + chatter })
  Exec.register("monitor", Script { steps: [asked, :stdout(state), :sleep(1ms)] + chatter })
  with_bridges((edit bridges) => {
    bridges.queue(:monitor, :read)
    expect bridges.ask(:foh, :read) == :captured(Settings {})
    bridges.queue(:monitor, :recall(Settings {}))
    expect bridges.ask(:foh, :recall(Settings {})) == :failed(:timed_out)
    expect bridges.answer(:monitor) == :failed(:timed_out)
  })
}

test "a confirmation may take 1 MiB with its line break, and a state any size" {
  too_long: Answer = :failed(:garbled("the line is too long"))
  (request, line, size, answer): (Request, Text, Size, Answer) = each(
    (:recall(Settings {}), recalled, 1 << 20, :confirmed),
    (:recall(Settings {}), recalled, (1 << 20) + 1, too_long),
    (:revert(Settings {}), reverted, (1 << 20) + 1, too_long),
    (:read, state, 2 << 20, :captured(Settings {})),
  )

  padded = " ".repeat(size - line.size) + line
  Exec.register("foh", Script { steps: [asked, :stdout(padded), :read_to_end] })
  with_bridges((edit bridges) => { expect bridges.ask(:foh, request) == answer })
}

test "a bridge is asked to exit, so closing needn't take the timeout" {
  Exec.register("foh", Script { steps: [asked, :stdout(recalled), :read_to_end, :sleep(1s)] })
  began = Clock.monotonic()
  with_bridges((edit bridges) => { expect bridges.ask(:foh, :recall(Settings {})) == :confirmed })
  expect 1s <= Clock.monotonic() - began < 2s
}
