// One request to a bridge, and how far it has got. Only this module can decide its answer.
import exec
import ./desk { Fault }
import ./lines { Line }
import ./protocol { Answer, Id, Request, has_id }

// These limit any line, with its line break, so a bridge that writes without end can't use up our
// memory.
const max_state_bytes = 64 << 20
const max_confirmation_bytes = 1 << 20

pub type Exchange { pub readonly id: Id, request: Request, pub readonly progress: Progress }
  claim every method { @id == old @id and identical(@request, old @request) }

  // The first fault is the one that's reported.
  claim every method {
    if (old @progress).fault() is some(first) { @progress.fault() == first }
  }

  // Nothing but the bridge's output can confirm a request or supply a state.
  claim every method except [receive] {
    if @progress.is_success() { identical(@progress, old @progress) }
  }

  // A bridge that misbehaves is gone before its exchange ends, so it can't outlive its replacement.
  claim every method except [note_exit] {
    if old @progress is :dying(_) { @progress is :dying(_) }
  }

  // An answer stands, whatever the bridge goes on to write.
  claim every method except [note_exit] {
    if old @progress is :done(_) { identical(@progress, old @progress) }
  }

pub type Progress =
  | unsent(line: Text)
  | awaited(has_strays: Bool)  // True once a line has been dropped.
  | dying(Fault)  // It misbehaved or timed out, and has to be gone before it's replaced.
  | done(Answer)

pub spec fn Progress.is_success(self) -> Bool { self is :done(:captured(_) | :confirmed) }

pub spec fn Progress.fault(self) -> Fault? {
  if self is :dying(fault) | :done(:failed(fault)) { fault } else { none }
}

pub fn Exchange.new(id: Id, take request: Request) -> Exchange {
  line = request.line(id)
  Exchange { id, request, progress: :unsent(line) }
}

// Returns the line to send to the bridge.
pub fn Exchange.begin(edit self) -> Text {
  proved require @progress is :unsent(_)
  claim @progress is :awaited(false)

  :unsent(line) = replace(edit @progress, :awaited(has_strays: false)) else panic("it's unsent")
  line
}

// Returns the answer or the fault if there is one yet, without waiting for a bridge to be gone.
pub fn Exchange.answer(self) -> Answer? {
  match @progress {
    :unsent(_) | :awaited(_) => none
    :dying(fault) => :failed(fault)
    :done(answer) => copy answer
  }
}

pub fn Exchange.max_line_bytes(self) -> Size {
  if @request is :read { max_state_bytes } else { max_confirmation_bytes }
}

// Returns true if this line is the answer. Any other is dropped.
pub fn Exchange.receive(edit self, line: Line) -> Bool {
  // The answer is the first line that has the request's id, unless one is too long before that.
  claim result
    == (old @progress is :awaited(_)
      and (line is :too_long or line is :whole(bytes) and has_id(bytes, @id)))
  claim if result {
    @progress is :dying(_) | :done(_)
  } else if old @progress is :awaited(_) {
    @progress is :awaited(true)
  } else {
    identical(self, old self)
  }

  claim if result and @progress.is_success() {
    any Request.answer_in(request, judged) returned answer {
      identical(request, @request)
        and line is :whole(bytes)
        and judged == bytes
        and @progress is :done(kept)
        and identical(kept, answer)
    }
  }

  claim if result and @progress.fault() is some(:garbled(_)) { @progress is :dying(_) }

  if @progress is not :awaited(_) { return false }
  answer: Answer = match line {
    :whole(bytes) if has_id(bytes, @id) => @request.answer_in(bytes)
    :whole(_) => {
      @progress = :awaited(has_strays: true)
      return false
    }
    :too_long => :failed(:garbled("the line is too long"))
  }

  @progress = if answer is :failed(:garbled(why)) { :dying(:garbled(why)) } else { :done(answer) }
  true
}

// Returns true if there was no answer yet, so that the bridge has to be stopped.
pub fn Exchange.time_out(edit self) -> Bool {
  // A request that was answered doesn't time out, and one that times out takes no later answer.
  claim result == (old @progress is not (:dying(_) | :done(_)))
  claim if result {
    @progress is :dying(:timed_out | :only_strays)
  } else {
    identical(self, old self)
  }

  claim if result {
    (@progress is :dying(:only_strays)) == (old @progress is :awaited(true))
  }

  if @progress is :dying(_) | :done(_) { return false }
  @progress = :dying(if @progress is :awaited(true) { :only_strays } else { :timed_out })
  true
}

pub fn Exchange.note_exit(edit self, status: exec.ExitStatus) {
  // An exit always ends the exchange, and fails it unless its revert was already confirmed.
  claim @progress is :done(_)
  claim @progress.is_success() == (@request is :revert(_) and (old @progress).is_success())

  fault: Fault = match @progress {
    :dying(cause) => copy cause
    :done(:failed(_)) => return                   // The first fault is the one to report.
    :done(_) if @request is :revert(_) => return  // The desk is restored all the same.

    // A crash fails a read or a recall even after its answer, while other desks are still at work.
    :unsent(_) | :awaited(_) | :done(_) => fault_for(status)
  }

  @progress = :done(:failed(fault))
}

fn fault_for(status: exec.ExitStatus) -> Fault {
  match status {
    :exited(code) => :exited(code)
    :killed(signal) => :killed(signal)
    :timed_out => :timed_out
    :not_runnable => :unreachable("it isn't a program")
    :needs_terminal => :unreachable("it needs a terminal")
    :failed(cause) => :unreachable("{cause}")
    :too_large => panic("a bridge's output has no limit")
    :canceled => panic("only a dying bridge is stopped")
  }
}
