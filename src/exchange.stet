// One request to a bridge, and how far it has got. Only this module can decide its answer.
import exec
import streams { LineReader }
import system
import ./desk { Fault }
import ./protocol { Answer, Request }

// A state may be of any size. But once the desks have changed, a bridge that writes without end
// mustn't use up our memory before they're reverted.
const max_confirmation_bytes = 1 << 20

// A request's closing brace and line break. No bridge can answer before it has these, so they're
// held back until all that it wrote earlier has been dropped.
const ending_bytes = 2

pub type Exchange { request: Request, pub readonly progress: Progress }
  claim every method { identical(@request, old @request) }

  // The first fault is the one that's reported.
  claim every method {
    if (old @progress).fault() is some(first) { @progress.fault() == first }
  }

  // Nothing but the bridge's output can confirm a request or supply a state.
  claim every method except [receive] {
    if @progress.is_success() { identical(@progress, old @progress) }
  }

  // A bridge that misbehaves is gone before its exchange ends, so it can't outlive its replacement.
  claim every method except [note_exit] {
    if old @progress is :dying(_) { @progress is :dying(_) }
  }

  // A bridge that has answered before isn't listened to until the request's ending has been sent.
  claim every method except [begin_whole, note_piece] {
    if @progress is :awaited(_) { old @progress is :awaited(_) }
  }

pub type Progress =
  | unsent
  | sending(rest: List<u8>)  // More can go as soon as the bridge is seen to be quiet.
  | blocked(rest: List<u8>)  // The bridge has yet to take what it was sent.
  | awaited(LineReader)
  | dying(Fault)  // It misbehaved or timed out, and has to be gone before it's replaced.
  | done(Answer)

pub spec fn Progress.is_success(self) -> Bool { self is :done(:captured(_) | :confirmed) }

pub spec fn Progress.fault(self) -> Fault? {
  if self is :dying(fault) | :done(:failed(fault)) { fault } else { none }
}

pub fn Exchange.new(take request: Request) -> Exchange { Exchange { request, progress: :unsent } }

// Begins with a bridge that has answered before, and may have written more since.
pub fn Exchange.begin_in_pieces(edit self) {
  require @progress is :unsent

  @progress = :sending(@request.line().into_bytes())
}

// Begins with a new bridge, none of whose output is dropped. Returns the line to send it.
pub fn Exchange.begin_whole(edit self) -> Text {
  require @progress is :unsent

  @progress = awaiting(@request)
  @request.line()
}

// Returns all of the request but its ending, or if that's all that is left, the ending.
pub fn Exchange.next_piece(self) -> [u8]? {
  claim (result is not none) == (@progress is :sending(_))
  claim if result is some(piece) and @progress is :sending(rest) {
    rest.starts_with(piece) and piece.size == if rest.size <= 2 { rest.size } else { rest.size - 2 }
  }

  :sending(rest) = @progress else return none
  if rest.size <= ending_bytes { rest } else { rest[..rest.size - ending_bytes] }
}

// Notes whether the bridge's input took what `next_piece` returned.
pub fn Exchange.note_piece(edit self, was_taken: Bool) {
  // No byte is skipped or repeated, and the answer is awaited just when the last has gone.
  claim match (old @progress, (old self).next_piece()) {
    (:sending(before), some(piece)) => match @progress {
      :blocked(rest) => not was_taken and rest == before
      :sending(rest) => was_taken and piece + rest == before
      :awaited(_) => was_taken and piece == before
      else => false
    }
    else => identical(self, old self)
  }

  :sending(rest) = @progress else return
  @progress = if not was_taken {
    :blocked(rest)
  } else if rest.size <= ending_bytes {
    awaiting(@request)
  } else {
    :sending(copy rest.last_items(ending_bytes))
  }
}

pub fn Exchange.unblock(edit self) {
  if @progress is :blocked(rest) { @progress = :sending(rest) }
}

fn awaiting(request: Request) -> Progress {
  max_bytes = if request is :read { system.no_limit } else { max_confirmation_bytes }
  :awaited(LineReader.new_fail_fast(max_bytes))
}

// Returns true if this output completes the answer. Output that nobody is waiting for is dropped.
pub fn Exchange.receive(edit self, take bytes: List<u8>) -> Bool {
  claim if old @progress is not :awaited(_) { not result and identical(self, old self) }
  claim if result and @progress.is_success() {
    any Request.answer_in(request, _) returned answer {
      identical(request, @request) and @progress is :done(kept) and identical(kept, answer)
    }
  }

  claim if old @progress is :awaited(_) { result == (@progress is not :awaited(_)) }
  claim if result and @progress.fault() is some(:garbled(_)) { @progress is :dying(_) }

  answer = match edit @progress {
    :awaited(lines) => next_answer(@request, edit lines, edit bytes) else return false
    :unsent | :sending(_) | :blocked(_) | :dying(_) | :done(_) => return false
  }

  @progress = if answer is :failed(:garbled(why)) { :dying(:garbled(why)) } else { :done(answer) }
  true
}

fn next_answer(request: Request, edit lines: LineReader, edit bytes: List<u8>) -> Answer? {
  has_line = lines.next_from_buffer(edit bytes, false) catch _ {
    return :failed(:garbled("the line is too long"))
  }

  if has_line { request.answer_in(lines.line()) } else { none }
}

// Returns true if there was no answer yet, so that the bridge has to be stopped.
pub fn Exchange.time_out(edit self) -> Bool {
  // A request that was answered doesn't time out, and one that times out takes no later answer.
  claim result == (old @progress is not (:dying(_) | :done(_)))
  claim if result { @progress is :dying(:timed_out) } else { identical(self, old self) }

  if @progress is :dying(_) | :done(_) { return false }
  @progress = :dying(:timed_out)
  true
}

pub fn Exchange.note_exit(edit self, status: exec.ExitStatus) {
  // An exit always ends the exchange, and fails it unless its revert was already confirmed.
  claim @progress is :done(_)
  claim @progress.is_success() == (@request is :revert(_) and (old @progress).is_success())

  fault: Fault = match @progress {
    :dying(cause) => copy cause
    :done(:failed(_)) => return                   // The first fault is the one to report.
    :done(_) if @request is :revert(_) => return  // The desk is restored all the same.

    // A crash fails a read or a recall even after its answer, while other desks are still at work.
    :unsent | :sending(_) | :blocked(_) | :awaited(_) | :done(_) => fault_for(status)
  }

  @progress = :done(:failed(fault))
}

fn fault_for(status: exec.ExitStatus) -> Fault {
  match status {
    :exited(code) => :exited(code)
    :killed(signal) => :killed(signal)
    :timed_out => :timed_out
    :not_runnable => :unreachable("it isn't a program")
    :needs_terminal => :unreachable("it needs a terminal")
    :failed(cause) => :unreachable("{cause}")
    :too_large => panic("a bridge's output has no limit")
    :canceled => panic("only a dying bridge is stopped")
  }
}
