// A show snapshot, and the part of it that each desk is sent.
import json { Json }
import ./desk { Desk, PerDesk, Settings, put_all }

// `owners` says which desk owns each shared preamp.
pub data Snapshot { owners: Map<Text, Desk>, desks: PerDesk<Settings> }

pub Snapshot is Json

pub type Invalid =
  | malformed(json.Error)
  | no_owner(preamp: Text, desk: Desk)
  | no_gain(preamp: Text, owner: Desk)

pub fn Invalid.message(self) -> Text {
  match self {
    :malformed(e) => "{e}"
    :no_owner(preamp, desk) => "{desk.name} has a gain for {json.quote(preamp)}, which has no owner"
    :no_gain(preamp, owner) => "{owner.name} owns {json.quote(preamp)}, but has no gain for it"
  }
}

pub fn parse(source: [u8]) -> Snapshot {
  // Every shared preamp gets a gain from its owner.
  claim if succeeds { result.has_owners_gains() }

  // A snapshot is accepted, unchanged, just if it decodes and its gains and owners match up.
  claim json.decode_strict<Snapshot> called
  claim if succeeds { json.decode_strict<Snapshot> returned _ }
  claim every json.decode_strict<Snapshot>(decoded_source, _, _) returned decoded {
    decoded_source == source
      and if is_consistent(decoded) { succeeds and identical(result, decoded) } else { fails }
  }

  // Strict, so that a misspelled field or a preamp with two owners isn't passed over.
  snapshot = json.decode_strict<Snapshot>(source) catch e { fail Invalid.malformed(e) }
  for preamp, owner in snapshot.owners {
    if not snapshot.desks.at(owner).gains.has(preamp) { fail Invalid.no_gain(preamp, owner) }
  }

  for at, desk in Desk.all {
    invariant every done in Desk.all[..at] { has_owners(snapshot, done) }

    for preamp, _ in snapshot.desks.at(desk).gains {
      if not snapshot.owners.has(preamp) { fail Invalid.no_owner(preamp, desk) }
    }
  }

  prove has_owners(snapshot, :foh), has_owners(snapshot, :monitor), has_owners(snapshot, :broadcast)
  snapshot
}

spec fn is_consistent(snapshot: Snapshot) -> Bool {
  snapshot.has_owners_gains() and every desk: Desk { has_owners(snapshot, desk) }
}

pub spec fn Snapshot.has_owners_gains(self) -> Bool {
  every preamp, owner in @owners { @desks.at(owner).gains.has(preamp) }
}

spec fn has_owners(snapshot: Snapshot, desk: Desk) -> Bool {
  every preamp, _ in snapshot.desks.at(desk).gains { snapshot.owners.has(preamp) }
}

// Returns the desk's section, without the gains of preamps that it doesn't own.
pub fn Snapshot.part_for(self, desk: Desk) -> Settings {
  claim identical(result.controls, @desks.at(desk).controls)
  claim every preamp: Text {
    if @owners.get(preamp) == desk {
      result.gains.get(preamp) == @desks.at(desk).gains.get(preamp)
    } else {
      not result.gains.has(preamp)
    }
  }

  var part = copy @desks.at(desk)
  part.gains.retain((preamp, _) => @owners.get(preamp) == desk)
  part
}

// Two desks never fight over a preamp.
pub proof fn one_desk_sets_each_gain(snapshot: Snapshot, a: Desk, b: Desk, preamp: Text) {
  require a != b
  claim not (snapshot.part_for(a).gains.has(preamp) and snapshot.part_for(b).gains.has(preamp))
}

// Returns the desk's state, without the gains that are in dispute and that it doesn't own. Such a
// gain may be stale, and would be heard if this revert landed last.
pub fn Snapshot.revert_for(self, desk: Desk, states: PerDesk<Settings>) -> Settings {
  claim identical(result.controls, states.at(desk).controls)
  claim every preamp: Text {
    gain = states.at(desk).gains.get(preamp)
    is_agreed = every other: Desk {
      not states.at(other).gains.has(preamp) or states.at(other).gains.get(preamp) == gain
    }

    result.gains.get(preamp) == if is_agreed or @owners.get(preamp) == desk { gain } else { none }
  }

  var revert = copy states.at(desk)
  revert.gains.retain((preamp, gain) => {
    @owners.get(preamp) == desk
      or not Desk.all.any(other => states.at(other).disputes(preamp, gain))
  })

  revert
}

// Returns the snapshot that takes this one back, given the desks' states from before it. It has the
// same owners, and sets just what this one sets.
pub fn Snapshot.undo(self, states: PerDesk<Settings>) -> Snapshot {
  claim identical(result.owners, @owners)
  claim every desk: Desk {
    is_read_back(result.part_for(desk), @part_for(desk), states.at(desk))
  }

  desks = PerDesk {
    foh: states.foh.limited_to(@part_for(:foh)),
    monitor: states.monitor.limited_to(@part_for(:monitor)),
    broadcast: states.broadcast.limited_to(@part_for(:broadcast)),
  }

  Snapshot { owners: @owners, desks }
}

// `undo` has the state's value for each setting in `part`, and nothing else.
spec fn is_read_back(undo: Settings, part: Settings, state: Settings) -> Bool {
  every name: Text {
    undo.gains.get(name) == (if part.gains.has(name) { state.gains.get(name) } else { none })
      and undo.controls.get(name)
        == (if part.controls.has(name) { state.controls.get(name) } else { none })
  }
}

// Makes this leave the desks as recalling it and then `next` would. If the two give a preamp
// different owners, `next` decides, so that its gain still goes to one desk.
pub fn Snapshot.follow_with(edit self, next: Snapshot) {
  proved require @has_owners_gains() and next.has_owners_gains()

  claim @has_owners_gains()
  claim every preamp: Text {
    @owners.get(preamp) == (next.owners.get(preamp) else (old @owners).get(preamp))
  }

  claim every preamp: Text {
    @gain_sent(preamp) == (next.gain_sent(preamp) else (old self).gain_sent(preamp))
  }

  claim every desk: Desk, name: Text {
    @control_sent(desk, name)
      == (next.control_sent(desk, name) else (old self).control_sent(desk, name))
  }

  put_all(edit @owners, next.owners)
  @desks.foh.apply(next.part_for(:foh))
  @desks.monitor.apply(next.part_for(:monitor))
  @desks.broadcast.apply(next.part_for(:broadcast))
}

// The gain that a recall of this gives the preamp, and the desk that's sent it.
pub spec fn Snapshot.gain_sent(self, preamp: Text) -> (Desk, json.Number)? {
  if @part_for(:foh).gains.get(preamp) is some(gain) { return (:foh, gain) }
  if @part_for(:monitor).gains.get(preamp) is some(gain) { return (:monitor, gain) }
  if @part_for(:broadcast).gains.get(preamp) is some(gain) { return (:broadcast, gain) }
  none
}

pub spec fn Snapshot.control_sent(self, desk: Desk, name: Text) -> json.RawJson? {
  @part_for(desk).controls.get(name)
}
