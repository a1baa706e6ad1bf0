// The three desks, and what can be set on one.
import json { Json }

pub type Desk = foh | monitor | broadcast

pub Desk is Json

// One value for each desk, so that none can be left out.
pub data PerDesk<T> { foh: T, monitor: T, broadcast: T }

pub PerDesk<T: Json> is Json

pub fn PerDesk.at(self, desk: Desk) -> read T {
  match desk {
    :foh => @foh
    :monitor => @monitor
    :broadcast => @broadcast
  }
}

// The other claims name a desk's value by `at`, so they'd all share a mix-up in it.
pub proof fn each_desk_has_its_own_settings(all: PerDesk<Settings>) {
  claim identical(all.at(:foh), all.foh)
  claim identical(all.at(:monitor), all.monitor)
  claim identical(all.at(:broadcast), all.broadcast)
}

// Values stay as the text that they came in, so that nothing is rounded on its way to a desk.
pub data Settings {
  gains: Map<Text, json.Number> = Map(),      // by shared preamp
  controls: Map<Text, json.RawJson> = Map(),  // all that belongs to this desk alone
}

pub Settings is Json

// Returns the name of a setting that this has and `other` lacks.
pub fn Settings.name_missing_from(self, other: Settings) -> Text? {
  claim (result is none) == other.covers(self)

  for preamp, _ in @gains {
    if not other.gains.has(preamp) { return preamp }
  }

  for name, _ in @controls {
    if not other.controls.has(name) { return name }
  }

  none
}

// Returns these settings without those that `other` lacks.
pub fn Settings.limited_to(self, other: Settings) -> Settings {
  var kept = copy self
  kept.gains.retain((preamp, _) => other.gains.has(preamp))
  kept.controls.retain((name, _) => other.controls.has(name))
  kept
}

// Sets all that `other` sets, and leaves the rest.
pub fn Settings.apply(edit self, other: Settings) {
  put_all(edit @gains, other.gains)
  put_all(edit @controls, other.controls)
}

// Adds the entries of `newer`, in place of any with the same names.
pub fn put_all<V: Copy + Owned>(edit values: Map<Text, V>, newer: Map<Text, V>) {
  claim every name: Text {
    identical(values.get(name), newer.get(name) else (old values).get(name))
  }

  for name, value in newer {
    invariant every other: Text {
      is_done = newer.has(other) and not _rest.has(other)
      identical(values.get(other), if is_done { newer.get(other) } else { (old values).get(other) })
    }

    values[name] = value
  }
}

// Gains are compared as they were written, so 20 and 20.0 differ.
pub fn Settings.disputes(self, preamp: Text, gain: json.Number) -> Bool {
  @gains.get(preamp) is some(own) and own != gain
}

pub spec fn Settings.covers(self, other: Settings) -> Bool {
  (every preamp, _ in other.gains { @gains.has(preamp) })
    and (every name, _ in other.controls { @controls.has(name) })
}

// Why a desk didn't do as it was asked.
pub type Fault =
  | rejected(reason: Text)
  | timed_out
  | only_strays  // It timed out, and its bridge wrote lines that lacked the request's id.
  | exited(code: Int)
  | killed(signal: Int)
  | left_running               // Something of its earlier bridge may still be at work.
  | unreported(setting: Text)  // Its state lacks something that the recall would set.
  | unreachable(cause: Text)   // Its bridge couldn't be run.
  | garbled(problem: Text)     // Its bridge wrote something that isn't an answer to the request.
