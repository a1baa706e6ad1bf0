// The three desks, and what can be set on one.
import json { Json }

pub type Desk = foh | monitor | broadcast

pub Desk is Json

// One value for each desk, so that none can be left out.
pub data PerDesk<T> { foh: T, monitor: T, broadcast: T }

pub PerDesk<T: Json> is Json

pub fn PerDesk.at(self, desk: Desk) -> read T {
  match desk {
    :foh => @foh
    :monitor => @monitor
    :broadcast => @broadcast
  }
}

// Values stay as the text that they came in, so that nothing is rounded on its way to a desk.
pub data Settings {
  gains: Map<Text, json.Number> = Map(),      // by shared preamp
  controls: Map<Text, json.RawJson> = Map(),  // all that belongs to this desk alone
}

pub Settings is Json

// Why a desk didn't do as it was asked.
pub type Fault =
  | rejected(reason: Text)
  | timed_out
  | exited(code: Int)
  | killed(signal: Int)
  | unreachable(cause: Text)  // Its bridge couldn't be run.
  | garbled(problem: Text)    // Its bridge wrote something that isn't an answer to the request.
