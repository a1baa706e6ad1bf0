// One request to a bridge, and how far it has got. Only this module can decide its answer.
import exec
import streams { LineReader }
import system
import ./desk { Fault }
import ./protocol { Answer, Request }

// A state may be of any size. But once the desks have changed, a bridge that writes without end
// mustn't use up our memory before they're reverted.
const max_confirmation_bytes = 1 << 20

// A request's closing brace and line break. No bridge can answer before it has these, so they're
// held back until all that it wrote earlier has been dropped.
const ending_bytes = 2

pub type Exchange { request: Request, pub readonly progress: Progress }

pub type Progress =
  | unsent
  | sending(rest: List<u8>)  // More can go as soon as the bridge is seen to be quiet.
  | blocked(rest: List<u8>)  // The bridge has yet to take what it was sent.
  | awaited(LineReader)
  | dying(Fault)  // It misbehaved, and has to be gone before it's replaced.
  | done(Answer)

pub fn Exchange.new(take request: Request) -> Exchange { Exchange { request, progress: :unsent } }

// Begins with a bridge that has answered before, and may have written more since.
pub fn Exchange.begin_in_pieces(edit self) {
  require @progress is :unsent

  @progress = :sending(@request.line().into_bytes())
}

// Begins with a new bridge, none of whose output is dropped. Returns the line to send it.
pub fn Exchange.begin_whole(edit self) -> Text {
  require @progress is :unsent

  @progress = awaiting(@request)
  @request.line()
}

// Returns all of the request but its ending, or if that's all that is left, the ending.
pub fn Exchange.next_piece(self) -> [u8]? {
  :sending(rest) = @progress else return none
  if rest.size <= ending_bytes { rest } else { rest[..rest.size - ending_bytes] }
}

// Notes whether the bridge's input took what `next_piece` returned.
pub fn Exchange.note_piece(edit self, was_taken: Bool) {
  :sending(rest) = @progress else return
  @progress = if not was_taken {
    :blocked(rest)
  } else if rest.size <= ending_bytes {
    awaiting(@request)
  } else {
    :sending(copy rest.last_items(ending_bytes))
  }
}

pub fn Exchange.unblock(edit self) {
  if @progress is :blocked(rest) { @progress = :sending(rest) }
}

fn awaiting(request: Request) -> Progress {
  max_bytes = if request is :read { system.no_limit } else { max_confirmation_bytes }
  :awaited(LineReader.new_fail_fast(max_bytes))
}

// Returns true if this output completes the answer. Output that nobody is waiting for is dropped.
pub fn Exchange.receive(edit self, take bytes: List<u8>) -> Bool {
  answer = match edit @progress {
    :awaited(lines) => next_answer(@request, edit lines, edit bytes) else return false
    :unsent | :sending(_) | :blocked(_) | :dying(_) | :done(_) => return false
  }

  @progress = if answer is :failed(:garbled(why)) { :dying(:garbled(why)) } else { :done(answer) }
  true
}

fn next_answer(request: Request, edit lines: LineReader, edit bytes: List<u8>) -> Answer? {
  has_line = lines.next_from_buffer(edit bytes, false) catch _ {
    return :failed(:garbled("the line is too long"))
  }

  if has_line { request.answer_in(lines.line()) } else { none }
}

pub fn Exchange.note_exit(edit self, status: exec.ExitStatus) {
  fault: Fault = match @progress {
    :dying(cause) => copy cause
    :done(:failed(_)) => return                   // The first fault is the one to report.
    :done(_) if @request is :revert(_) => return  // The desk is restored all the same.

    // A crash fails a read or a recall even after its answer, while other desks are still at work.
    :unsent | :sending(_) | :blocked(_) | :awaited(_) | :done(_) => fault_for(status)
  }

  @progress = :done(:failed(fault))
}

fn fault_for(status: exec.ExitStatus) -> Fault {
  match status {
    :exited(code) => :exited(code)
    :killed(signal) => :killed(signal)
    :timed_out => :timed_out
    :not_runnable => :unreachable("it isn't a program")
    :needs_terminal => :unreachable("it needs a terminal")
    :failed(cause) => :unreachable("{cause}")
    :too_large => panic("a bridge's output has no limit")
    :canceled => panic("only a dying bridge is stopped")
  }
}
