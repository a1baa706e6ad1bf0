// What the tool and a bridge say to each other: one line of JSON for a request, and one in answer.
import format { Flat }
import json { Json }
import ./desk { Fault, Settings }

pub type Request = read | recall(Settings) | revert(Settings)

// A recall and a revert have different confirmations, so that one can't pass for the other.
type Reply = state(Settings) | recalled | reverted | rejected(Rejection)
data Rejection { reason: Text }

// No two requests in a run have the same id, and an answer repeats its request's.
pub type Id = Int where it > 0
data WithId<T> { id: Id, body: Flat<T> }

WithId<T: Json> is Json
pub Request is Json { tag = :member("type") }
Reply is Json { tag = :member("type") }

pub type Answer = captured(Settings) | confirmed | failed(Fault)

pub fn Request.line(self, id: Id) -> Text { json.encode(WithId { id, body: Flat(self) }) + "\n" }

// Returns true if the line is a JSON object with this id, whatever else may be wrong with it.
pub fn has_id(line: [u8], id: Id) -> Bool {
  options = json.Options { max_depth: 1, keep_deeper_raw: true, allow_duplicates: true }
  parsed = json.parse_with(line, options) catch _ { return false }
  :object(members) = parsed.root().value() else return false
  members.any(member => member.name == "id" and member.value.value() is :number(n) and n == "{id}")
}

// Judges a line that has this request's id.
pub fn Request.answer_in(self, line: [u8]) -> Answer {
  claim if result is :captured(_) { self is :read }

  // A request is confirmed just by its own confirmation, and a state is kept as it was decoded.
  claim (result is :confirmed)
    == any json.decode_strict<WithId<Reply>>(source, _, _) returned reply {
      source == line
        and (self, reply.body.value) is (:recall(_), :recalled) | (:revert(_), :reverted)
    }

  claim if result is :captured(state) {
    any json.decode_strict<WithId<Reply>>(source, _, _) returned reply {
      source == line and reply.body.value is :state(decoded) and identical(state, decoded)
    }
  }

  // Strict, since a field that was skipped in a state would be missing from its revert.
  reply = json.decode_strict<WithId<Reply>>(line) catch e { return :failed(:garbled("{e}")) }
  match (self, reply.body.value) {
    (:read, :state(settings)) => :captured(settings)
    (:recall(_), :recalled) | (:revert(_), :reverted) => :confirmed
    (_, :rejected(rejection)) => :failed(:rejected(rejection.reason))
    else => :failed(:garbled("it's the answer to another request"))
  }
}
