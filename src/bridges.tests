import exec { FakeExec, FakeStreams, Orphan, Script, ScriptStep, Scripts }
import sim
import unix
import ./desk { Fault, PerDesk }
import ./marks

type NoInterrupts {}

NoInterrupts is Interrupts {
  fn poll(self) -> Interrupts.poll { :quiet }
}

with Exec, Scripts = FakeExec.new(), Net = FakeStreams.new(), Interrupts = NoInterrupts {}

// A test's requests are numbered from 1, in the order that they're queued.
fn state(id: Int) -> Text { "\{\"type\":\"state\",\"id\":{id}}\n" }
fn recalled(id: Int) -> Text { "\{\"type\":\"recalled\",\"id\":{id}}\n" }
fn reverted(id: Int) -> Text { "\{\"type\":\"reverted\",\"id\":{id}}\n" }

fn rejected(id: Int) -> Text {
  "\{\"type\":\"rejected\",\"id\":{id},\"reason\":\"locked\"}\n"
}

const locked: Answer = :failed(:rejected("locked"))
const asked: ScriptStep = :read_until("\n")

fn with_bridges(story: fn(edit Bridges)) {
  commands: PerDesk<Command> = PerDesk { foh: "foh", monitor: "monitor", broadcast: "broadcast" }
  var bridges =
    Bridges.new(Launcher { commands, marks: marks.no_marks() }, leftovers.start_adopting(), 5s)
  story(edit bridges)
  bridges.close()
}

fn Bridges.ask(edit self, desk: Desk, request: Request) -> Answer? {
  @queue(desk, request)
  @answer(desk)
}

test "an answer may come in pieces, and a bridge may idle between requests" {
  steps: List<ScriptStep> = [
    asked,
    :stdout(recalled(1)[..5]),
    :sleep(4s),
    :stdout(recalled(1)[5..]),
    asked,
    :stdout(reverted(2)),
    :read_to_end,
  ]
  Exec.register("foh", Script { steps })
  with_bridges((edit bridges) => {
    expect bridges.ask(:foh, :recall(Settings {})) == :confirmed
    _ = tasks.sleep(1m)
    expect bridges.ask(:foh, :revert(Settings {})) == :confirmed
  })

  expect Exec.calls == [["foh"]]
}

test "a bridge that hangs, crashes or babbles is replaced for the next request" {
  (steps, fault): (List<ScriptStep>, Fault) = each(
    ([asked, :sleep(6s), :stdout(recalled(1))], :timed_out),
    ([asked, :stdout(recalled(1)[..5])], :exited(7)),
    ([asked, :stdout(reverted(1)), :read_to_end], :garbled("it's the answer to another request")),
    ([asked, :stdout("x".repeat(2 << 20)), :read_to_end], :garbled("the line is too long")),
  )

  Exec.register_once("foh", Script { steps, code: 7 })
  Exec.register("foh", Script { steps: [asked, :stdout(reverted(2)), :read_to_end] })
  with_bridges((edit bridges) => {
    expect bridges.ask(:foh, :recall(Settings {})) == :failed(fault)
    expect bridges.ask(:foh, :revert(Settings {})) == :confirmed
  })

  expect Exec.calls == [["foh"], ["foh"]]
}

test "a bridge that babbles is killed at once, so that the reverts needn't wait for it" {
  steps: List<ScriptStep> = [asked, :stdout(`{"id":1}` + "\n"), :sleep(1h)]
  Exec.register("foh", Script { steps, ignores_signals: true })
  with_bridges((edit bridges) => {
    began = Clock.monotonic()
    expect bridges.ask(:foh, :recall(Settings {})) is some(:failed(:garbled(_)))
    expect Clock.monotonic() - began < 100ms and not bridges.running.has(:foh)
  })
}

test "a crash while another desk is at work undoes the confirmation of a recall, but not a revert" {
  (request, lines, answer): (Request, [Text; 2], Answer) = each(
    (:recall(Settings {}), [recalled(1), recalled(2)], :failed(:exited(7))),
    (:revert(Settings {}), [reverted(1), reverted(2)], :confirmed),
  )

  Exec.register("foh", Script { steps: [asked, :stdout(lines[1]), :sleep(1s)], code: 7 })
  Exec.register("monitor", Script { steps: [asked, :sleep(2s), :stdout(lines[0]), :read_to_end] })
  with_bridges((edit bridges) => {
    bridges.queue(:monitor, request)
    expect bridges.ask(:foh, request) == answer
    expect bridges.answer(:monitor) == :confirmed
  })
}

test "a bridge that won't exit is killed after the timeout" {
  Exec.register("foh", Script { steps: [asked, :stdout(recalled(1)), :sleep(1h)] })
  began = Clock.monotonic()
  with_bridges((edit bridges) => { expect bridges.ask(:foh, :recall(Settings {})) == :confirmed })
  expect 5s <= Clock.monotonic() - began < 6s
}

test "what a bridge writes between its answer and the next is dropped" {
  stray: Text =
    each("ready\n", recalled(1), `{"type":"recalled"}` + "\n", recalled(1).repeat(20_000))
  delay = each(0s, 3ms, 20ms)
  (line, answer): (Text, Answer) = each((recalled(2), :confirmed), (rejected(2), locked))
  steps: List<ScriptStep> = [
    asked,
    :stdout(state(1)),
    :sleep(delay),
    :stdout(stray),
    asked,
    :stdout(line),
    :read_to_end,
  ]
  Exec.register("foh", Script { steps })
  with_bridges((edit bridges) => {
    expect bridges.ask(:foh, :read) == :captured(Settings {})
    _ = tasks.sleep(10ms)  // The tool is busy, and reads nothing.
    expect bridges.ask(:foh, :recall(Settings {})) == answer
  })

  expect Exec.calls == [["foh"]]
  expect Exec.stdin_of(0) == Request.read.line(1) + Request.recall(Settings {}).line(2)
}

test "the end of a line that began before the request isn't a line of its own" {
  steps: List<ScriptStep> = [
    asked,
    :stdout(state(1) + "I might say "),
    asked,
    :stdout(recalled(2) + rejected(2)),
    :read_to_end,
  ]
  Exec.register("foh", Script { steps })
  with_bridges((edit bridges) => {
    expect bridges.ask(:foh, :read) == :captured(Settings {})
    expect bridges.ask(:foh, :recall(Settings {})) == locked
  })
}

test "an answer stands, even if a later line contradicts it" {
  (first, later, answer): (Text, Text, Answer) = each(
    (recalled(2), rejected(2), :confirmed),
    (rejected(2), recalled(2), locked),
    (recalled(2), "x".repeat(2 << 20), :confirmed),
  )

  Exec.register("foh", Script { steps: [asked, :stdout(first + later), :read_to_end] })
  Exec.register("monitor", Script {
    steps: [asked, :sleep(2s), :stdout(recalled(1)), :read_to_end],
  })

  with_bridges((edit bridges) => {
    bridges.queue(:monitor, :recall(Settings {}))
    expect bridges.ask(:foh, :recall(Settings {})) == answer
  })
}

test "a stray line can't confirm a revert, even while another bridge fails to start" {
  steps: List<ScriptStep> = [
    asked,
    :stdout(recalled(1)),
    :sleep(3ms),
    :stdout(reverted(1) + reverted(2)),
    asked,
    :stdout(rejected(3)),
    :read_to_end,
  ]
  Exec.register("foh", Script { steps })
  Exec.register("monitor", Script { runnable: false })
  with_bridges((edit bridges) => {
    expect bridges.ask(:foh, :recall(Settings {})) == :confirmed
    _ = tasks.sleep(10ms)
    bridges.queue(:monitor, :revert(Settings {}))
    expect bridges.ask(:foh, :revert(Settings {})) == locked
    expect bridges.answer(:monitor) == :failed(:unreachable("it isn't a program"))
  })
}

test "a bridge may answer as soon as it has a request's last brace" {
  steps: List<ScriptStep> = [
    asked,
    :stdout(state(1)),
    :read_until(`"controls":{}}`),
    :stdout(recalled(2)),
    :read_to_end,
  ]
  Exec.register("foh", Script { steps })
  with_bridges((edit bridges) => {
    expect bridges.ask(:foh, :read) == :captured(Settings {})
    expect bridges.ask(:foh, :recall(Settings {})) == :confirmed
  })
}

test "states without an id end in a timeout that says so" {
  state_without_id: List<ScriptStep> = [:stdout(`{"type":"state"}` + "\n"), :sleep(2ms)]
  Exec.register("foh", Script { steps: [asked] + List.filled(3000, state_without_id).join([]) })
  with_bridges((edit bridges) => { expect bridges.ask(:foh, :read) == :failed(:only_strays) })
}

test "a new bridge's greeting is dropped" {
  steps: List<ScriptStep> = [:stdout("ready\n"), asked, :stdout(state(1)), :read_to_end]
  Exec.register("foh", Script { steps })
  with_bridges((edit bridges) => { expect bridges.ask(:foh, :read) == :captured(Settings {}) })
}

test "a bridge that fails and then exits keeps its first fault" {
  request: Request = each(:read, :recall(Settings {}), :revert(Settings {}))
  babble = `{"id":2}` + "\n"
  (line, answer): (Text, Answer) =
    each((rejected(2), locked), (babble, Request.read.answer_in(babble)))

  // The monitor is slow, so that the exit is seen before the answer is given.
  Exec.register("foh", Script { steps: [asked, :stdout(line), :sleep(1s)], code: 7 })
  Exec.register("monitor", Script {
    steps: [asked, :sleep(2s), :stdout(rejected(1)), :read_to_end],
  })

  with_bridges((edit bridges) => {
    bridges.queue(:monitor, request)
    expect bridges.ask(:foh, request) == answer
  })
}

test "a bridge that died after its state was read fails the recall, and isn't replaced for it" {
  Exec.register("foh", Script { steps: [asked, :stdout(state(1)), :sleep(1s)], code: 7 })
  with_bridges((edit bridges) => {
    expect bridges.ask(:foh, :read) == :captured(Settings {})
    _ = tasks.sleep(2s)
    expect bridges.ask(:foh, :recall(Settings {})) == :failed(:exited(7))
  })

  expect Exec.calls == [["foh"]]
}

fn chatter(count: Size) -> List<ScriptStep> {
  List.filled(count, 0).flat_map(_ => [ScriptStep.stdout("busy\n"), :sleep(2ms)])
}

test "a bridge that writes all but an answer times out on time, and holds up no other" {
  Exec.register("foh", Script { steps: [asked, :stdout(state(2))] + chatter(3000) })
  steps: List<ScriptStep> = [asked, :stdout(state(1)), asked, :stdout(recalled(3)), :read_to_end]
  Exec.register("monitor", Script { steps })
  with_bridges((edit bridges) => {
    for desk in [Desk.monitor, :foh] { expect bridges.ask(desk, :read) == :captured(Settings {}) }
    began = Clock.monotonic()
    bridges.queue(:monitor, :recall(Settings {}))
    expect bridges.ask(:foh, :recall(Settings {})) == :failed(:only_strays)
    expect bridges.answer(:monitor) == :confirmed
    expect 5s <= Clock.monotonic() - began < 5100ms
  })
}

test "a timeout only speaks of lines that were dropped while its request waited" {
  (early, late, fault): (Text, Text, Fault) = each(
    ("ready\n", "", :timed_out),
    ("", "unfinished", :timed_out),
    ("", "\n", :only_strays),
    ("rea", "dy\n", :only_strays),
  )

  steps: List<ScriptStep> = [asked, :stdout(state(1) + early), asked, :stdout(late), :sleep(1h)]
  Exec.register("foh", Script { steps })
  with_bridges((edit bridges) => {
    expect bridges.ask(:foh, :read) == :captured(Settings {})
    expect bridges.ask(:foh, :recall(Settings {})) == :failed(fault)
  })
}

test "a request doesn't wait for its bridge to be quiet" {
  sim.set_max_delay(0ms)  // So that the chatter has no gaps.
  Exec.register("foh", Script { steps: [asked, :stdout(state(1))] + chatter(3000) })
  with_bridges((edit bridges) => {
    expect bridges.ask(:foh, :read) == :captured(Settings {})
    _ = bridges.ask(:foh, :recall(Settings {}))
  })

  expect Exec.stdin_of(0) == Request.read.line(1) + Request.recall(Settings {}).line(2)
}

test "a confirmation may take 1 MiB with its line break, and a state more" {
  too_long: Answer = :failed(:garbled("the line is too long"))
  (request, line, size, answer): (Request, Text, Size, Answer) = each(
    (:recall(Settings {}), recalled(1), 1 << 20, :confirmed),
    (:recall(Settings {}), recalled(1), (1 << 20) + 1, too_long),
    (:revert(Settings {}), reverted(1), (1 << 20) + 1, too_long),
    (:read, state(1), 2 << 20, :captured(Settings {})),
  )

  padded = " ".repeat(size - line.size) + line
  Exec.register("foh", Script { steps: [asked, :stdout(padded), :read_to_end] })
  with_bridges((edit bridges) => { expect bridges.ask(:foh, request) == answer })
}

test "a line that's over the limit only fails a request that's waiting for it" {
  half = "x".repeat(600_000)
  too_long: Answer = :failed(:garbled("the line is too long"))
  (early, late, answer): (Text, Text, Answer) = each(
    (half + half + "\n", "", :confirmed),
    ("", half + half + "\n", too_long),
    (half, half + "\n", too_long),
    (half + "\n", half + "\n", :confirmed),
  )

  // The monitor is slow, so that all of what's early has been read before the recall.
  steps: List<ScriptStep> = [asked, :stdout(state(2) + early), asked, :stdout(late + recalled(3))]
  Exec.register("foh", Script { steps: steps + [:read_to_end] })
  Exec.register("monitor", Script { steps: [asked, :sleep(2s), :stdout(state(1)), :read_to_end] })
  with_bridges((edit bridges) => {
    bridges.queue(:monitor, :read)
    expect bridges.ask(:foh, :read) == :captured(Settings {})
    expect bridges.ask(:foh, :recall(Settings {})) == answer
  })
}

test "a bridge is asked to exit, so closing needn't take the timeout" {
  Exec.register("foh", Script { steps: [asked, :stdout(recalled(1)), :read_to_end, :sleep(1s)] })
  began = Clock.monotonic()
  with_bridges((edit bridges) => { expect bridges.ask(:foh, :recall(Settings {})) == :confirmed })
  expect 1s <= Clock.monotonic() - began < 2s
}

test "a signal after the last state still cancels, and the prepared recall isn't sent" {
  Exec.register("foh", Script { steps: [asked, :stdout(state(1)), :read_to_end] })
  with_bridges((edit bridges) => {
    expect bridges.ask(:foh, :read) == :captured(Settings {})
    bridges.prepare_recall(:foh, Settings {})
    expect not bridges.check_for_cancel()
    Interrupts.poll.answer_next(:interrupted)
    expect bridges.check_for_cancel()
  })

  expect Exec.stdin_of(0) == Request.read.line(1)
}

test "a bridge's leftovers are ended before its request is, but not the tool's earlier children" {
  Exec.register("foh", Script { steps: [asked], code: 7 })
  Exec.orphans = [Orphan { pid: 900, is_running: true }]
  with_bridges((edit bridges) => {
    Exec.orphans.push(Orphan { pid: 901, is_running: true, ignores_signals: true })
    expect bridges.ask(:foh, :recall(Settings {})) == :failed(:exited(7))
    expect Exec.adopted() == :ok([900]) and bridges.leftovers.in_doubt.is_empty()
    Exec.orphans.push(Orphan { pid: 902, is_running: true })
  })

  expect Exec.adopted() == :ok([900])
}

test "where leftovers can't be adopted, only SIGKILL leaves a desk in doubt" {
  Exec.adopt_orphans.answer_next(:failed(:unsupported))
  Exec.register("foh", Script { steps: [asked, :stdout(state(1)), :read_to_end] })
  with_bridges((edit bridges) => {
    expect bridges.ask(:foh, :read) == :captured(Settings {})
    signal = each(unix.SignalKind.kill, :term)
    _ = Exec.signal(bridges.running.child(:foh) else panic("it's running"), signal, false)
    expect bridges.ask(:foh, :recall(Settings {})) == :failed(:killed(signal.number))
    expect bridges.leftovers.in_doubt.has(:foh) == (signal is :kill)
  })
}
