// Compares an undo of several steps with a model of single undos.
import json
import server/scenarios { CommandResult, write_file }
import ../desk { Desk }
import ../main { by_preamp, journaled, preamps, run_next, undo, undone, with_show }
import ../recall { Steps }
import ../stage { Change, Mix, Rig, Stage, soundcheck_mix }

with Stage = Rig.new()

// Which desk owns each preamp that a cue sets, and which of `cue_controls` it sets.
data Cue { owners: [Desk?; 2], sets: [Bool; 4] }

const cue_controls: List<(Desk, Text)> = [
  (:foh, "fader"),
  (:foh, "eq"),
  (:monitor, "fader"),
  (:broadcast, "mute"),
]

// Every desk's section has the gains, whoever owns them.
fn Cue.snapshot(self, value: Int) -> Text {
  gains = by_preamp([@owners[0].map(_ => value), @owners[1].map(_ => value)])
  sections = Desk.all.map(desk => {
    var controls = Map<Text, Int>()
    for at, (holder, name) in cue_controls {
      if holder == desk and @sets[at] { controls[name] = value }
    }

    "\"{desk.name}\":\{\"gains\":{gains},\"controls\":{json.encode(controls)}}"
  })

  "\{\"owners\":{by_preamp(@owners)},\"desks\":\{{sections.join(",")}}}"
}

// The model of a single undo: what the cue sets, as it stood in the mix before.
fn Cue.undo(self, before: Mix) -> List<Change> {
  var settings = List<(Desk, Text)>()
  for at, preamp in preamps {
    if @owners[at] is some(owner) { settings.push((owner, preamp)) }
  }

  for at, (desk, name) in cue_controls {
    if @sets[at] { settings.push((desk, "{desk.name} {name}")) }
  }

  settings.map(((desk, name)) => Change { desk, name, value: before[name] })
}

// Moves everything, to values that are new and that would show if they were rounded.
fn move_all_by_hand(turn: Int) {
  for at, name in soundcheck_mix().keys() { Stage.move_by_hand(name, "-{turn}.{at}0") }
}

// Each round is two cues, and then perhaps an undo.
type Round = (Cue, Cue, Steps?)

fn check_against_single_undos(rounds: [Round]) {
  with_show(() => {
    var undos = List<List<Change>>()
    for turn, (first, second, going_back) in rounds {
      for at, cue in [first, second] {
        move_all_by_hand(3 * turn + at)
        undos.push(cue.undo(Stage.heard()))
        if undos.size > 10 { _ = undos.remove(0) }
        write_file("show.json", cue.snapshot(2 * turn + at))
        expect run_next(journaled).exit_code == 0
      }

      steps = going_back else continue
      move_all_by_hand(3 * turn + 2)
      _ = Stage.take_changes()
      var mix = Stage.heard(), last_changes = Map<Text, Change>()
      ran = run_next("{undo} --steps {steps}")
      if steps > undos.size {
        expect ran == CommandResult { exit_code: 2, stderr: "Only {undos.size} can be undone.\n" }
      } else {
        expect ran == undone
        for _ in 0..steps {
          for change in undos.pop() else panic("they were counted") {
            mix[change.name] = change.value
            last_changes[change.name] = change
          }
        }
      }

      expect Stage.heard() == mix
      expect Stage.take_changes().sorted_by(change => change.name[..])
        == last_changes.values().sorted_by(change => change.name[..])
    }
  })
}

test "an undo of several steps sends just what single undos would end on" (rounds: [Round; 6])
    with scenarios {
  check_against_single_undos(rounds)
}

// A quick run tries too few generated shows to be sure of meeting these.
test "several steps match single undos however a preamp changes owners" with scenarios {
  owners: [Desk?; 3] = [each(none, :foh), each(none, :foh, :monitor), each(none, :foh, :broadcast)]
  cues = owners.map(owner => Cue { owners: [owner, :monitor], sets: [owner is none; 4] })
  check_against_single_undos([(cues[0], cues[0], none), (cues[1], cues[2], 3)])
}
