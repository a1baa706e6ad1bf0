// What the tool and a bridge say to each other: one line of JSON for a request, and one in answer.
import json { Json }
import ./desk { Fault, Settings }

pub type Request = read | recall(Settings) | revert(Settings)

// A recall and a revert have different confirmations, so that one can't pass for the other.
type Reply = state(Settings) | recalled | reverted | rejected(Rejection)
data Rejection { reason: Text }

pub Request is Json { tag = :member("type") }
Reply is Json { tag = :member("type") }

pub type Answer = captured(Settings) | confirmed | failed(Fault)

pub fn Request.line(self) -> Text { json.encode(self) + "\n" }

pub fn Request.answer_in(self, line: [u8]) -> Answer {
  claim if result is :captured(_) { self is :read }

  // A request is confirmed just by its own confirmation, and a state is kept as it was decoded.
  claim (result is :confirmed) == match self {
    :read => false
    :recall(_) => json.decode_strict<Reply>(line, _, _) returned :recalled
    :revert(_) => json.decode_strict<Reply>(line, _, _) returned :reverted
  }

  claim if result is :captured(state) {
    any json.decode_strict<Reply>(source, _, _) returned :state(decoded) {
      source == line and identical(state, decoded)
    }
  }

  // Strict, since a field that was skipped in a state would be missing from its revert.
  reply = json.decode_strict<Reply>(line) catch e { return :failed(:garbled("{e}")) }
  match (self, reply) {
    (:read, :state(settings)) => :captured(settings)
    (:recall(_), :recalled) | (:revert(_), :reverted) => :confirmed
    (_, :rejected(rejection)) => :failed(:rejected(rejection.reason))
    else => :failed(:garbled("it's the answer to another request"))
  }
}
