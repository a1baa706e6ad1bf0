// Reaches each desk through its bridge, which is a child process.
import children { Children }
import exec
import streams { LineReader }
import system
import tasks
import ./desk { Desk, Fault, PerDesk, Settings }
import ./protocol { Answer, Request }
import ./recall { Desks }

// A state may be of any size. But once the desks have changed, a bridge that writes without end
// mustn't use up our memory before they're reverted.
const max_confirmation_bytes = 1 << 20

pub type Bridges {
  commands: PerDesk<Command>,
  timeout: Duration,
  running: Children<Desk>,
  exchanges: Map<Desk, Exchange>,  // The latest with each desk.
}

type Exchange { request: Request, progress: Progress }

// A bridge that misbehaves is `dying` until it's gone, so that it can't act after its replacement.
type Progress = unsent | awaited(LineReader) | dying(Fault) | done(Answer)

// `timeout` is how long a bridge has for each answer. A bridge starts when it's first needed.
pub fn Bridges.new(take commands: PerDesk<Command>, timeout: Duration) -> Bridges {
  running = Children<Desk>.new(max_queued_bytes: system.no_limit)
  Bridges { commands, timeout, running, exchanges: Map() }
}

pub Bridges is Desks {
  fn request_state(edit self, desk: Desk) { @queue(desk, :read) }
  fn recall(edit self, desk: Desk, settings: Settings) { @queue(desk, :recall(settings)) }
  fn revert(edit self, desk: Desk, settings: Settings) { @queue(desk, :revert(settings)) }

  fn state(edit self, desk: Desk) -> Desks.state {
    match @answer(desk) else return :canceled {
      :captured(settings) => :captured(settings)
      :failed(fault) => :failed(fault)
      :confirmed => panic("the latest request was for the state")
    }
  }

  fn confirmation(edit self, desk: Desk) -> Desks.confirmation {
    match @answer(desk) else return :canceled {
      :confirmed => :confirmed
      :failed(fault) => :failed(fault)
      :captured(_) => panic("the latest request was a recall or a revert")
    }
  }
}

// Closes each bridge's input, which asks it to exit, and kills any that outstays the timeout.
pub fn Bridges.close(edit self) {
  for desk in Desk.all {
    @running.close(desk)
    @running.set_time_limit(desk, @timeout)
  }

  while not @running.is_empty() and not tasks.is_canceled() {
    @running.wait()
    while @running.next() is not none {}
  }
}

fn Bridges.queue(edit self, desk: Desk, take request: Request) {
  @exchanges[desk] = Exchange { request, progress: :unsent }
}

// Runs all the exchanges to their end, and returns this desk's answer, or none if it's canceled.
fn Bridges.answer(edit self, desk: Desk) -> Answer? {
  for other in Desk.all { @send_if_unsent(other) }
  while @exchanges.any((_, exchange) => exchange.progress is not :done(_)) {
    if tasks.is_canceled() { return none }
    @running.wait()
    while @running.next() is some(event) {
      match take event {
        :output(sender, bytes) => @receive(sender, bytes)
        :exited(ended, run) => @note_exit(ended, run.status)
        :error(_, _) | :writable(_) => {}
      }
    }
  }

  :done(answer) = @exchanges.get(desk)?.progress else panic("the desk was sent a request")
  copy answer
}

fn Bridges.send_if_unsent(edit self, desk: Desk) {
  edit exchange = @exchanges.get(desk) else return
  if exchange.progress is not :unsent { return }
  if not @running.has(desk) { _ = @running.add(desk, start(@commands.at(desk))) }

  // A bridge that no longer takes input goes on to exit or time out, which is then its answer.
  _ = @running.send(desk, exchange.request.line())
  @running.set_time_limit(desk, @timeout)
  max_bytes = if exchange.request is :read { system.no_limit } else { max_confirmation_bytes }
  exchange.progress = :awaited(LineReader.new_fail_fast(max_bytes))
}

fn start(command: Command) -> exec.StartResult {
  options = exec.Start {
    input: :pipe,
    output: :pipe,
    error: :inherit,
    // Whatever it started dies with it, and it doesn't get the terminal's Ctrl-C.
    group: :tree(0s),
    input_permit: exec.any_input(),
  }

  exec.start(command, options)
}

// Output that nobody is waiting for is dropped.
fn Bridges.receive(edit self, desk: Desk, take bytes: List<u8>) {
  edit exchange = @exchanges.get(desk) else panic("a bridge only starts for a request")
  answer = match edit exchange.progress {
    :awaited(lines) => next_answer(exchange.request, edit lines, edit bytes) else return
    :unsent | :dying(_) | :done(_) => return
  }

  if answer is :failed(:garbled(problem)) {
    exchange.progress = :dying(:garbled(problem))
    @running.stop(desk)
  } else {
    exchange.progress = :done(answer)
    @running.set_time_limit(desk, forever)
  }
}

fn next_answer(request: Request, edit lines: LineReader, edit bytes: List<u8>) -> Answer? {
  has_line = lines.next_from_buffer(edit bytes, false) catch _ {
    return :failed(:garbled("the line is too long"))
  }

  if has_line { request.answer_in(lines.line()) } else { none }
}

fn Bridges.note_exit(edit self, desk: Desk, status: exec.ExitStatus) {
  edit exchange = @exchanges.get(desk) else panic("a bridge only starts for a request")
  fault: Fault = match exchange.progress {
    :dying(cause) => copy cause
    :done(:failed(_)) => return                           // The first fault is the one to report.
    :done(_) if exchange.request is :revert(_) => return  // The desk is restored all the same.

    // A crash fails a read or a recall even after its answer, while other desks are still at work.
    :unsent | :awaited(_) | :done(_) => fault_for(status)
  }

  exchange.progress = :done(:failed(fault))
}

fn fault_for(status: exec.ExitStatus) -> Fault {
  match status {
    :exited(code) => :exited(code)
    :killed(signal) => :killed(signal)
    :timed_out => :timed_out
    :not_runnable => :unreachable("it isn't a program")
    :needs_terminal => :unreachable("it needs a terminal")
    :failed(cause) => :unreachable("{cause}")
    :too_large => panic("a bridge's output has no limit")
    :canceled => panic("only a dying bridge is stopped")
  }
}
