// Three simulated desks on one stage box, and a bridge program for them.
import io
import json { Json }
import tasks
import ./desk { Desk }

// What a desk or its bridge does with a request. It applies the request before it rejects it,
// crashes or babbles, which is the worst case for a revert. `land_late` applies it after the
// timeout.
pub type Mishap = reject | crash | hang | babble | land_late

// A line that a bridge writes besides its answer. Most look like an answer in some way.
pub type Stray =
  | blank
  | noise
  | without_id(Verdict)
  | earlier_id(Verdict)
  | later_id(Verdict)
  | quoted_id(Verdict)
  | nested_id(Verdict)
  | in_list(Verdict)
  | cut_off(Verdict)

pub type Verdict = state | recalled | reverted | rejected

fn Stray.line(self, id: Int) -> Text {
  match self {
    :blank => ""
    :noise => "ready"
    :without_id(verdict) => "\{{verdict.members()}}"
    :earlier_id(verdict) => "\{{verdict.members()},\"id\":{id - 3}}"
    :later_id(verdict) => "\{{verdict.members()},\"id\":{id}00}"
    :quoted_id(verdict) => "\{{verdict.members()},\"id\":\"{id}\"}"
    :nested_id(verdict) => "\{{verdict.members()},\"controls\":\{\"id\":{id}}}"
    :in_list(verdict) => "[\{{verdict.members()},\"id\":{id}}]"
    :cut_off(verdict) => "\{\"id\":{id},{verdict.members()}"
  }
}

fn Verdict.members(self) -> Text {
  "\"type\":\"{@name}\"" + if self is :rejected { `,"reason":"stray"` } else { "" }
}

// What can be heard. A gain is named for its preamp, and a control as in "foh fader".
pub type Mix = Map<Text, Text>

// A value that a desk was sent for something in the mix.
pub data Change { desk: Desk, name: Text, value: Text }

pub type Rig {
  mix: Mix,
  plan: List<(Desk, Text, Mishap)> = [],
  strays: List<(Desk, Stray)> = [],
  log: List<(Desk, Text)> = [],
  changes: List<Change> = [],
  used_ids: Set<Int> = Set(),
  delays: Map<(Desk, Text), Duration> = Map(),
  stale_gains: Map<(Desk, Text), Text> = Map(),
}

pub shared port Stage = Rig {
  heard,
  move_by_hand,
  requests,
  take_changes,
  plan_mishap,
  drop_plan,
  plan_stray,
  strays_of,
  slow_down,
  delay_of,
  show_stale_gain,
  use_id,
  forget_ids,
  take_request,
  state_of,
  apply,
}

pub data Message {
  kind: Text,
  id: Int,
  gains: Map<Text, json.RawJson> = Map(),
  controls: Map<Text, json.RawJson> = Map(),
}

Message is Json { kind as "type" }

pub fn soundcheck_mix() -> Mix {
  Map.of_pairs([
    ("vocal", "20.0"),
    ("kick", "5"),
    ("foh fader", "-10.0"),
    ("foh eq", "[80,0.70]"),
    ("monitor fader", "-20"),
    ("broadcast mute", "true"),
  ])
}

pub fn Rig.new() -> Rig { Rig { mix: soundcheck_mix() } }

fn Rig.heard(self) -> Mix { @mix }
fn Rig.requests(self) -> List<(Desk, Text)> { @log }
fn Rig.take_changes(edit self) -> List<Change> { replace(edit @changes, []) }
fn Rig.move_by_hand(edit self, name: Text, value: Text) { @mix[name] = value }

// The mishap happens once, at the desk's next request of that kind.
fn Rig.plan_mishap(edit self, desk: Desk, kind: Str, mishap: Mishap) {
  @plan.push((desk, kind, mishap))
}

fn Rig.drop_plan(edit self) { @plan.clear() }

// The bridge writes this line before and after each of its answers.
fn Rig.plan_stray(edit self, desk: Desk, stray: Stray) { @strays.push((desk, stray)) }

fn Rig.strays_of(self, desk: Desk, id: Int) -> Text {
  @strays.filter(planned => planned.0 == desk).map(planned => planned.1.line(id) + "\n").join("")
}

// The desk takes this long over each request of that kind.
fn Rig.slow_down(edit self, desk: Desk, kind: Text, delay: Duration) {
  @delays[(desk, kind)] = delay
}

fn Rig.delay_of(self, desk: Desk, kind: Text) -> Duration { @delays.get((desk, kind)) else 0s }

// The desk reports this gain, whatever the preamp's really is.
fn Rig.show_stale_gain(edit self, desk: Desk, preamp: Text, gain: Text) {
  @stale_gains[(desk, preamp)] = gain
}

// Returns false if any bridge has been sent this id before.
fn Rig.use_id(edit self, id: Int) -> Bool { @used_ids.add(id) }

fn Rig.forget_ids(edit self) { @used_ids.clear() }

fn Rig.take_request(edit self, desk: Desk, kind: Str) -> Mishap? {
  @log.push((desk, kind))
  @plan.remove(try @plan.find_where(planned => planned.0 == desk and planned.1 == kind)).2
}

fn Rig.state_of(self, desk: Desk) -> Text {
  var gains = List<Text>(), controls = List<Text>()
  for name, value in @mix {
    match name.cut(' ') {
      (preamp, none) =>
        gains.push("{json.quote(preamp)}:{@stale_gains.get((desk, name)) else value}")
      (owner, some(control)) => if owner == desk.name {
        controls.push("{json.quote(control)}:{value}")
      }
    }
  }

  `"type":"state","gains":{` + gains.join(",") + `},"controls":{` + controls.join(",") + "}"
}

fn Rig.apply(edit self, desk: Desk, message: Message) {
  for preamp, gain in message.gains { @set(desk, preamp, gain.text()) }
  for name, value in message.controls { @set(desk, "{desk.name} {name}", value.text()) }
}

fn Rig.set(edit self, desk: Desk, name: Str, value: Str) {
  @mix[name] = value
  @changes.push(Change { desk, name, value })
}

pub fn bridge() -> u8 {
  desk = Desk.from_name("{Env.args()[0]}") else panic("a bridge is told its desk")
  var input = io.stdin()
  while (input.read_line() catch _ { none }) is some(line) {
    message = json.decode<Message>(line) catch _ { panic("a request is JSON") }
    expect message.id > 0 and Stage.use_id(message.id)
    mishap = Stage.take_request(desk, message.kind)
    if mishap is :hang or mishap is :land_late {
      if tasks.sleep(if mishap is :hang { 1h } else { 6s }) is not :woke { return 1 }
    }

    if tasks.sleep(Stage.delay_of(desk, message.kind)) is not :woke { return 1 }
    Stage.apply(desk, message)
    members: Text = match (mishap, message.kind) {
      (some(:crash), _) => return 9
      (some(:reject), _) => `"type":"rejected","reason":"locked"`
      (some(:babble), _) => `"type":"?"`
      (_, "read") => Stage.state_of(desk)
      (_, "recall") => `"type":"recalled"`
      else => `"type":"reverted"`
    }

    strays = Stage.strays_of(desk, message.id)
    io.write_stdout("{strays}\{{members},\"id\":{message.id}}\n{strays}") catch _ { return 1 }
  }

  _ = Stage.take_request(desk, "exit")
  _ = tasks.sleep(Stage.delay_of(desk, "exit"))
  0
}
