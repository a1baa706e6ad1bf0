// Reaches each desk through its bridge, which is a child process.
import children { Children }
import exec
import streams { LineReader }
import system
import tasks
import ./desk { Desk, Fault, PerDesk, Settings }
import ./protocol { Answer, Request }
import ./recall { Desks }

// A state may be of any size. But once the desks have changed, a bridge that writes without end
// mustn't use up our memory before they're reverted.
const max_confirmation_bytes = 1 << 20

// A request's closing brace and line break. No bridge can answer before it has these, so they're
// held back until all that it wrote earlier has been dropped.
const ending_bytes = 2

// Lets a bridge that had filled its pipe write again, so that it isn't taken to be quiet.
const quiet_time = 5ms

pub type Bridges {
  commands: PerDesk<Command>,
  timeout: Duration,
  running: Children<Desk>,
  exchanges: Map<Desk, Exchange>,  // The latest with each desk.
}

type Exchange { request: Request, progress: Progress }

type Progress =
  | unsent
  | sending(rest: List<u8>)  // More can go as soon as the bridge is seen to be quiet.
  | blocked(rest: List<u8>)  // The bridge has yet to take what it was sent.
  | awaited(LineReader)
  | dying(Fault)  // It misbehaved, and has to be gone before it's replaced.
  | done(Answer)

// `timeout` is how long a bridge has for each answer. A bridge starts when it's first needed.
pub fn Bridges.new(take commands: PerDesk<Command>, timeout: Duration) -> Bridges {
  // With no room to queue, a request's ending is only accepted once the rest has been written.
  running = Children<Desk>.new(max_queued_bytes: 0)
  Bridges { commands, timeout, running, exchanges: Map() }
}

pub Bridges is Desks {
  fn request_state(edit self, desk: Desk) { @queue(desk, :read) }
  fn recall(edit self, desk: Desk, settings: Settings) { @queue(desk, :recall(settings)) }
  fn revert(edit self, desk: Desk, settings: Settings) { @queue(desk, :revert(settings)) }

  fn state(edit self, desk: Desk) -> Desks.state {
    match @answer(desk) else return :canceled {
      :captured(settings) => :captured(settings)
      :failed(fault) => :failed(fault)
      :confirmed => panic("the latest request was for the state")
    }
  }

  fn confirmation(edit self, desk: Desk) -> Desks.confirmation {
    match @answer(desk) else return :canceled {
      :confirmed => :confirmed
      :failed(fault) => :failed(fault)
      :captured(_) => panic("the latest request was a recall or a revert")
    }
  }
}

// Closes each bridge's input, which asks it to exit, and kills any that outstays the timeout.
pub fn Bridges.close(edit self) {
  for desk in Desk.all {
    @running.close(desk)
    @running.set_time_limit(desk, @timeout)
  }

  while not @running.is_empty() and not tasks.is_canceled() {
    @running.wait()
    while @running.next() is not none {}
  }
}

fn Bridges.queue(edit self, desk: Desk, take request: Request) {
  @exchanges[desk] = Exchange { request, progress: :unsent }
}

// Runs all the exchanges to their end, and returns this desk's answer, or none if it's canceled.
fn Bridges.answer(edit self, desk: Desk) -> Answer? {
  for other in Desk.all { @begin_if_unsent(other) }
  _ = @handle_events()  // A start may have failed, and a wait reads nothing while events are left.
  while @exchanges.any((_, exchange) => exchange.progress is not :done(_)) {
    if tasks.is_canceled() { return none }

    // A bridge is quiet if a wait, however it ends, reads nothing from it.
    ready = Desk.all.filter(other => @exchanges.get(other)?.progress is some(:sending(_)))
    tasks.limit_waits(if ready.is_empty() { forever } else { quiet_time }, () => @running.wait())
    writers = @handle_events()
    for other in ready {
      if not writers.has(other) { @send_more(other) }
    }
  }

  :done(answer) = @exchanges.get(desk)?.progress else panic("the desk was sent a request")
  copy answer
}

// Returns the desks whose bridges wrote something.
fn Bridges.handle_events(edit self) -> List<Desk> {
  var writers = List<Desk>()
  while @running.next() is some(event) {
    match take event {
      :output(desk, bytes) => {
        writers.push_unique(desk)
        @receive(desk, bytes)
      }
      :writable(desk) => @unblock(desk)
      :exited(desk, run) => @note_exit(desk, run.status)
      :error(_, _) => {}
    }
  }

  writers
}

fn Bridges.begin_if_unsent(edit self, desk: Desk) {
  edit exchange = @exchanges.get(desk) else return
  if exchange.progress is not :unsent { return }
  line = exchange.request.line()
  if @running.has(desk) {
    exchange.progress = :sending(line.into_bytes())
    @send_more(desk)
  } else {
    // A new bridge has no earlier answer, so none of its output is dropped.
    _ = @running.add(desk, start(@commands.at(desk)))
    _ = @running.send(desk, line)
    exchange.progress = awaiting(exchange.request)
  }

  @running.set_time_limit(desk, @timeout)
}

// Sends all of a request but its ending, or if that's all that is left, the ending.
fn Bridges.send_more(edit self, desk: Desk) {
  edit exchange = @exchanges.get(desk) else panic("only a request is sent")
  :sending(rest) = exchange.progress else return
  (body, ending) = (rest[..max(rest.size - ending_bytes, 0)], rest.last_items(ending_bytes))
  exchange.progress = match @running.send(desk, if body.is_empty() { ending } else { body }) {
    :queued => if body.is_empty() { awaiting(exchange.request) } else { :sending(copy ending) }

    // A bridge that no longer takes input goes on to exit or time out, which is then its answer.
    :full | :closed => :blocked(rest)
  }
}

fn Bridges.unblock(edit self, desk: Desk) {
  edit exchange = @exchanges.get(desk) else panic("a bridge only starts for a request")
  if exchange.progress is :blocked(rest) { exchange.progress = :sending(rest) }
}

fn awaiting(request: Request) -> Progress {
  max_bytes = if request is :read { system.no_limit } else { max_confirmation_bytes }
  :awaited(LineReader.new_fail_fast(max_bytes))
}

fn start(command: Command) -> exec.StartResult {
  options = exec.Start {
    input: :pipe,
    output: :pipe,
    error: :inherit,
    // Whatever it started dies with it, and it doesn't get the terminal's Ctrl-C.
    group: :tree(0s),
    input_permit: exec.any_input(),
  }

  exec.start(command, options)
}

// Output that nobody is waiting for is dropped.
fn Bridges.receive(edit self, desk: Desk, take bytes: List<u8>) {
  edit exchange = @exchanges.get(desk) else panic("a bridge only starts for a request")
  answer = match edit exchange.progress {
    :awaited(lines) => next_answer(exchange.request, edit lines, edit bytes) else return
    :unsent | :sending(_) | :blocked(_) | :dying(_) | :done(_) => return
  }

  if answer is :failed(:garbled(problem)) {
    exchange.progress = :dying(:garbled(problem))
    @running.stop(desk)
  } else {
    exchange.progress = :done(answer)
    @running.set_time_limit(desk, forever)
  }
}

fn next_answer(request: Request, edit lines: LineReader, edit bytes: List<u8>) -> Answer? {
  has_line = lines.next_from_buffer(edit bytes, false) catch _ {
    return :failed(:garbled("the line is too long"))
  }

  if has_line { request.answer_in(lines.line()) } else { none }
}

fn Bridges.note_exit(edit self, desk: Desk, status: exec.ExitStatus) {
  edit exchange = @exchanges.get(desk) else panic("a bridge only starts for a request")
  fault: Fault = match exchange.progress {
    :dying(cause) => copy cause
    :done(:failed(_)) => return                           // The first fault is the one to report.
    :done(_) if exchange.request is :revert(_) => return  // The desk is restored all the same.

    // A crash fails a read or a recall even after its answer, while other desks are still at work.
    :unsent | :sending(_) | :blocked(_) | :awaited(_) | :done(_) => fault_for(status)
  }

  exchange.progress = :done(:failed(fault))
}

fn fault_for(status: exec.ExitStatus) -> Fault {
  match status {
    :exited(code) => :exited(code)
    :killed(signal) => :killed(signal)
    :timed_out => :timed_out
    :not_runnable => :unreachable("it isn't a program")
    :needs_terminal => :unreachable("it needs a terminal")
    :failed(cause) => :unreachable("{cause}")
    :too_large => panic("a bridge's output has no limit")
    :canceled => panic("only a dying bridge is stopped")
  }
}
