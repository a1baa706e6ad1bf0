// Reaches each desk through its bridge, which is a child process.
import children { Children }
import exec
import system
import tasks
import ./desk { Desk, Fault, Settings }
import ./exchange { Exchange }
import ./interrupts { Interrupts }
import ./launcher { Launcher }
import ./leftovers { Leftovers }
import ./lines { LineBuffer }
import ./protocol { Answer, Request }
import ./recall { Desks }

// If a round of waiting and reading takes longer, we were held up, as by decoding a huge state. No
// bridge could get its answer to us meanwhile, so the rest doesn't count toward the timeout. Time
// spent dropping lines always counts, or a bridge could put off every timeout by writing huge ones.
const max_round_time = 100ms

// The longest that a wait goes on before we look for a signal.
const max_wait = max_round_time / 2

// A run can be canceled until it sends its first recall or revert.
type Phase = cancelable | canceled | changing_desks

pub type Bridges {
  launcher: Launcher,
  leftovers: Leftovers,
  timeout: Duration,
  phase: Phase = :cancelable,
  running: Children<Desk>,
  output: Map<Desk, LineBuffer>,          // Of each desk's latest bridge.
  exchanges: Map<Desk, Exchange>,         // The latest with each desk.
  prepared: Map<Desk, Exchange> = Map(),  // Recalls that mustn't be sent yet.
  last_id: Size,
}
  claim every method { @last_id >= old @last_id }

  // From the first recall or revert on, no signal cuts a wait short.
  claim every method {
    if old @phase is :changing_desks { @phase is :changing_desks }
  }

// `timeout` is how long a bridge has for each answer. A bridge starts when it's first needed.
pub fn Bridges.new(
  take launcher: Launcher,
  take leftovers: Leftovers,
  timeout: Duration,
) -> Bridges {
  running = Children<Desk>.new(max_queued_bytes: system.no_limit)
  Bridges { launcher, leftovers, timeout, running, output: Map(), exchanges: Map(), last_id: 0 }
}

pub Bridges is Desks {
  fn request_state(edit self, desk: Desk) { @queue(desk, :read) }
  fn is_canceled(edit self) -> Desks.is_canceled { :ok(@check_for_cancel()) }

  fn prepare_recall(edit self, desk: Desk, settings: Settings) {
    _ = @exchanges.swap_remove(desk)  // This frees its copy of the state, which may be huge.
    @prepared[desk] = @new_exchange(:recall(settings))
  }

  fn recall(edit self, desk: Desk) {
    @phase = :changing_desks
    @exchanges[desk] = @prepared.swap_remove(desk) else panic("the recall was prepared")
  }

  fn revert(edit self, desk: Desk, settings: Settings) {
    @phase = :changing_desks  // A recovery begins here.
    @queue(desk, :revert(settings))
  }

  fn state(edit self, desk: Desk) -> Desks.state {
    claim if result is :captured(state) {
      @exchanges.get(desk)?.progress is some(:done(:captured(kept))) and identical(state, kept)
    }

    match @answer(desk) else return :unanswered {
      :captured(settings) => :captured(settings)
      :failed(fault) => :failed(fault)
      :confirmed => panic("the latest request was for the state")
    }
  }

  fn confirmation(edit self, desk: Desk) -> Desks.confirmation {
    claim if result is :confirmed { @exchanges.get(desk)?.progress is some(:done(:confirmed)) }

    // A leftover could apply the recall after the revert, so then a confirmation doesn't count.
    claim if result is :confirmed { not @leftovers.in_doubt.has(desk) }

    match @answer(desk) else return :canceled {
      :confirmed if @leftovers.in_doubt.has(desk) => :failed(:left_running)
      :confirmed => :confirmed
      :failed(fault) => :failed(fault)
      :captured(_) => panic("the latest request was a recall or a revert")
    }
  }
}

// Returns true if the run was interrupted, and no recall had been sent by then.
pub fn Bridges.check_for_cancel(edit self) -> Bool {
  if @phase is :cancelable {
    match Interrupts.poll() {
      :interrupted => @phase = :canceled
      :quiet | :timed_out | :canceled | :malformed => {}
    }
  }

  @phase is :canceled
}

pub fn Bridges.kill(edit self) { @running.stop_all() }

// Closes each bridge's input, which asks it to exit, and kills any that outstays the timeout.
pub fn Bridges.close(edit self) {
  for desk in Desk.all {
    @running.close(desk)
    @running.set_time_limit(desk, @timeout)
  }

  while not @running.is_empty() and not tasks.is_canceled() {
    if @check_for_cancel() {
      @kill()
      break
    }

    tasks.limit_waits(max_wait, () => @running.wait())
    while @running.next() is not none {}
  }

  @leftovers.end_all(@timeout)
}

fn Bridges.queue(edit self, desk: Desk, take request: Request) {
  @exchanges[desk] = @new_exchange(request)
}

fn Bridges.new_exchange(edit self, take request: Request) -> Exchange {
  // Each request's id is greater than all before it.
  claim result.id == @last_id and @last_id > old @last_id

  @last_id += 1
  Exchange.new(@last_id, request)
}

// Runs all the exchanges to their end, and returns this desk's answer. A cancel ends that early,
// and then the answer is none if the desk has yet to answer or fail.
fn Bridges.answer(edit self, desk: Desk) -> Answer? {
  // No desk is still at work, so a recall can't overlap the reverts that may come next.
  claim if result is not none and @phase is not :canceled {
    every _, exchange in @exchanges { exchange.progress is :done(_) }
  }

  // The answer is that of this desk's latest request.
  claim if result is some(given) {
    match @exchanges.get(desk)?.progress {
      some(:done(kept)) => identical(given, kept)
      some(:dying(fault)) => given == :failed(fault)
      else => false
    }
  }

  for other in Desk.all { @begin_if_unsent(other) }
  @listen()
  if @phase is not :canceled {
    for other in Desk.all { @stop_if_unanswered(other) }
    while @is_busy() {
      if tasks.is_canceled() { return none }
      @running.wait()
      _ = @handle_events()
    }
  }

  exchange = @exchanges.get(desk) else panic("the desk was sent a request")
  exchange.answer()
}

fn Bridges.is_busy(self) -> Bool {
  @exchanges.any((_, exchange) => exchange.progress is not :done(_))
}

// Sends the requests and reads the answers, until all have come or their time is up. A time limit
// on the child wouldn't do, since that can kill a bridge whose answer is then read and accepted.
fn Bridges.listen(edit self) {
  var time_left = @timeout
  while @is_busy() and not tasks.is_canceled() {
    round_began = Clock.monotonic()
    if @check_for_cancel() { time_left = 0s }
    tasks.limit_waits(min(max_wait, time_left), () => @running.wait())
    dropping_time = @handle_events()
    if time_left <= 0s { return }  // That was a last look, for what came just in time.
    time_left -= min(Clock.monotonic() - round_began, max_round_time + dropping_time)
  }
}

fn Bridges.stop_if_unanswered(edit self, desk: Desk) {
  edit exchange = @exchanges.get(desk) else return
  if exchange.time_out() { @running.stop(desk) }
}

// Returns the time that was spent dropping lines.
fn Bridges.handle_events(edit self) -> Duration {
  var dropping_time = 0s
  while @running.next() is some(event) {
    match event {
      :output(desk, bytes) => dropping_time += @receive(desk, bytes)
      :exited(desk, run) => @note_exit(desk, run.status)
      :error(_, _) | :writable(_) => {}
    }
  }

  dropping_time
}

fn Bridges.begin_if_unsent(edit self, desk: Desk) {
  edit exchange = @exchanges.get(desk) else return
  if exchange.progress is not :unsent(_) { return }
  if not @running.has(desk) {
    _ = @running.add(desk, @launcher.start(desk))
    @output[desk] = LineBuffer.new()
  }

  // A bridge that no longer takes input goes on to exit or time out, which is then its answer.
  _ = @running.send(desk, exchange.begin())
}

// Returns the time that was spent dropping lines.
fn Bridges.receive(edit self, desk: Desk, bytes: [u8]) -> Duration {
  edit buffer = @output.get(desk) else panic("the bridge was started")
  edit exchange = @exchanges.get(desk) else panic("a bridge only starts for a request")
  var dropping_time = 0s
  for piece in bytes.split_inclusive('\n') {
    line = buffer.add(piece, exchange.max_line_bytes()) else continue
    began = Clock.monotonic()
    if not exchange.receive(line) {
      dropping_time += Clock.monotonic() - began
    } else if exchange.progress is :dying(_) {
      @running.stop(desk)
    }
  }

  dropping_time
}

fn Bridges.note_exit(edit self, desk: Desk, status: exec.ExitStatus) {
  @leftovers.end_after_exit(desk, status, @timeout)
  edit exchange = @exchanges.get(desk) else panic("a bridge only starts for a request")
  exchange.note_exit(status)
}
