// These tests run the real main on a simulated machine.
import exec
import io
import json { Json }
import sim
import unix
import server/scenarios {
  CommandResult, main_host, read_file, read_file_bytes, run_command, set_disk_fault, start_command,
  wait, write_file,
}
import ./desk { Desk }
import ./samples { show }
import ./stage { Change, Mishap, Mix, Rig, Stage, Stray, soundcheck_mix }

with Stage = Rig.new()

const arguments = "show.json --foh bridge --monitor bridge --broadcast bridge"
const journaled = "{arguments} --journal journal"
const recovery = journaled.replace("show.json", "--recover")
const undo = journaled.replace("show.json", "--undo")
const canceled = "The recall was canceled.\nNo desk was changed.\n"

fn with_show(story: fn()) {
  scenarios.run(
    main,
    autostart: false,
    settings: ["RECALL_NO_RESTART=1"],  // A simulated process can't restart.
    files: [("show.json", show)],
    other_programs: _ => stage.bridge(),
    story,
  )
}

fn show_mix() -> Mix {
  Map.of_pairs([
    ("vocal", "31.50"),
    ("kick", "12"),
    ("foh fader", "-3"),
    ("foh eq", "[80,0.70]"),
    ("monitor fader", "-6"),
    ("broadcast mute", "false"),
  ])
}

const preamps: List<Text> = ["vocal", "kick"]

fn by_preamp<T: Json + Copy>(values: [T?; 2]) -> Text {
  var object = Map<Text, T>()
  for at, preamp in preamps {
    if values[at] is some(value) { object[preamp] = value }
  }

  json.encode(object)
}

table reason_for(mishap: Mishap) -> Str {
  :reject             => `the desk rejected it: "locked"`
  :crash              => "its bridge exited with code 9"
  :hang or :land_late => "it timed out"
  :babble             => `its bridge gave a bad answer: "type": must be state, recalled, reverted or rejected`
}

test "a recall sets every desk, and each gain is its owner's" with scenarios {
  with_show(() => {
    expect run_command(arguments)
      == CommandResult { stdout: "All three desks confirmed the snapshot.\n" }
    expect Stage.heard() == show_mix()
  })
}

test "any snapshot is either refused, or heard with its owners' gains" with scenarios {
  // Each pair is for the vocal and the kick, and none leaves that preamp out.
  owners: [Desk?; 2] = [each(none, :foh, :monitor, :broadcast), each(:foh, :monitor, :broadcast)]
  gains: [[Int?; 2]; 3] = [[each(none, 31), 11], [each(none, 32), 12], [each(none, 33), 13]]
  var mix = soundcheck_mix(), is_valid = true
  for at, preamp in preamps {
    match owners[at] {
      some(owner) => match gains[Int(owner)][at] {
        some(gain) => mix[preamp] = "{gain}"
        none => is_valid = false
      }
      none => if gains.any(row => row[at] is not none) { is_valid = false }
    }
  }

  sections = Desk.all.map(desk => "\"{desk.name}\":\{\"gains\":{by_preamp(gains[Int(desk)])}}")
  with_show(() => {
    write_file("show.json", "\{\"owners\":{by_preamp(owners)},\"desks\":\{{sections.join(",")}}}")
    expect run_command(arguments).exit_code == if is_valid { 0 } else { 2 }
    expect Stage.heard() == if is_valid { mix } else { soundcheck_mix() }
  })
}

test "a confirmed recall exits with 0 even if nobody reads its output" with scenarios {
  with_show(() => {
    process = start_command(arguments, has_piped_output: true)
    process.close_output()
    expect process.wait_for_exit(1m) == 0
    expect process.stderr().lines().last() == "All three desks confirmed the snapshot."
    expect Stage.heard() == show_mix()
  })
}

test "a mishap in the capture changes nothing" (desk: Desk, mishap: Mishap) with scenarios {
  with_show(() => {
    Stage.plan_mishap(desk, "read", mishap)
    expect run_command(arguments) == CommandResult {
      exit_code: 1,
      stderr: "{desk.name}: capture failed: {reason_for(mishap)}\nNo desk was changed.\n",
    }

    expect Stage.requests().all(((_, kind)) => kind == "read" or kind == "exit")
  })
}

test "a mishap in the recall reverts every desk, for good" (desk: Desk, mishap: Mishap)
    with scenarios {
  with_show(() => {
    Stage.plan_mishap(desk, "recall", mishap)
    expect run_command(arguments) == CommandResult {
      exit_code: 1,
      stderr: "{desk.name}: recall failed: {reason_for(mishap)}\nAll three desks were reverted.\n",
    }

    wait(2h)
    expect Stage.heard() == soundcheck_mix()
  })
}

test "if a bridge's leftovers may still be there, every revert is sent but its desk is named" (
  desk: Desk,
  has_journal: Bool,
) with scenarios {
  with_show(() => {
    Stage.slow_down(desk, "recall", 2s)
    Stage.plan_mishap(desk, "recall", :crash)
    process = start_command(if has_journal { journaled } else { arguments })
    wait(1s)
    answer: Exec.adopted = each(:ok([4242]), :failed(:busy))
    for _ in 0..400 { Exec.adopted.answer_next(answer) }
    expect process.wait_for_exit(1m) == 3
    expect process.stderr().lines() == [
      "{desk.name}: recall failed: {reason_for(:crash)}",
      "{desk.name}: revert failed: something of its earlier bridge may still be running",
      "THE DESKS MAY DISAGREE. Check by hand: {desk.name}.",
    ]

    expect Desk.all.all(other => Stage.requests().has((other, "revert")))
    if has_journal {
      expect run_and_list(recovery) == (recovered, [(desk, "revert")])
    }
  })
}

test "a stale gain on another desk isn't heard after a revert" with scenarios {
  with_show(() => {
    Stage.show_stale_gain(:broadcast, "vocal", "45")
    Stage.slow_down(each(Desk.all), "revert", 1s)  // Each desk's revert has a turn at landing last.
    Stage.plan_mishap(:monitor, "recall", :reject)
    expect run_command(arguments).stderr.ends_with("All three desks were reverted.\n")
    expect Stage.heard() == soundcheck_mix()
  })
}

test "a revert survives one mishap, and a second is reported" (
  desk: Desk,
  mishap: Mishap,
  happens_twice: Bool,
) with scenarios {
  with_show(() => {
    Stage.plan_mishap(:monitor, "recall", :reject)
    Stage.plan_mishap(desk, "revert", mishap)
    if happens_twice { Stage.plan_mishap(desk, "revert", mishap) }
    ran = run_command(arguments)
    cause = "monitor: recall failed: {reason_for(:reject)}"
    if happens_twice {
      expect ran.exit_code == 3
      expect ran.stderr.lines() == [
        cause,
        "{desk.name}: revert failed: {reason_for(mishap)}",
        "THE DESKS MAY DISAGREE. Check by hand: {desk.name}.",
      ]
    } else {
      expect ran
        == CommandResult { exit_code: 1, stderr: "{cause}\nAll three desks were reverted.\n" }
      expect Stage.heard() == soundcheck_mix()
    }
  })
}

test "whatever goes wrong, the exit code tells the truth about the mix" (
  plan: [(Desk, Bool, Mishap)],
) with scenarios {
  with_show(() => {
    for (desk, is_revert, mishap) in plan {
      Stage.plan_mishap(desk, if is_revert { "revert" } else { "recall" }, mishap)
    }

    exit_code = run_command(arguments).exit_code
    wait(2h)
    expect (exit_code == 0) == plan.all(((_, is_revert, _)) => is_revert)
    match exit_code {
      0 => expect Stage.heard() == show_mix()
      1 => expect Stage.heard() == soundcheck_mix()
      else => expect exit_code == 3 and Desk.all.all(desk => Stage.requests().has((desk, "revert")))
    }
  })
}

test "stray lines change neither the report nor the mix" (strays: [(Desk, Stray)], rejecting: Desk?)
    with scenarios {
  with_show(() => {
    for (desk, stray) in strays { Stage.plan_stray(desk, stray) }
    if rejecting is some(desk) {
      Stage.plan_mishap(desk, "recall", :reject)
      expect run_command(arguments) == CommandResult {
        exit_code: 1,
        stderr: "{desk.name}: recall failed: {reason_for(:reject)}\nAll three desks were reverted.\n",
      }

      expect Stage.heard() == soundcheck_mix()
    } else {
      expect run_command(arguments).exit_code == 0
      expect Stage.heard() == show_mix()
    }
  })
}

test "whatever befalls the processes and pipes, the exit code tells the truth" with scenarios {
  with_show(() => {
    if each(false, true) { Stage.plan_mishap(:monitor, "recall", :reject) }

    // The tool's own death is left out, since the captured states are only in its memory.
    ran = simulate(except: [:crash, :power_loss], () => run_command(arguments))
    wait(2h)
    match ran.exit_code {
      0 => expect Stage.heard() == show_mix()
      1 => expect Stage.heard() == soundcheck_mix()
      2 => expect Exec.calls.is_empty() and sim.had_generated_fault()
      else => {
        expect ran.exit_code == 3 and sim.had_generated_fault()
        expect ran.stderr.contains("THE DESKS MAY DISAGREE.") or Stderr.write returned :failed(_)
      }
    }
  })
}

test "a slow desk's recall can't land after the reverts" (slow: Desk, failing: Desk)
    with scenarios {
  with_show(() => {
    Stage.slow_down(slow, "recall", 4s)
    Stage.plan_mishap(failing, "recall", :reject)
    process = start_command(arguments)
    wait(3900ms)
    expect not Stage.requests().any(((_, kind)) => kind == "revert")
    expect process.wait_for_exit(1m) == 1
    expect Stage.heard() == soundcheck_mix()
  })
}

test "a desk has 5s to answer, unless it's given longer" with scenarios {
  (delay, option, exit_code): (Duration, Str, Int) =
    each((4900ms, "", 0), (5100ms, "", 1), (5100ms, "--timeout 6s", 0))

  with_show(() => {
    Stage.slow_down(:broadcast, "recall", delay)
    expect run_command("{arguments} {option}").exit_code == exit_code
  })
}

test "however long the tool stalls, and whenever, desks that answer in time are recalled"
    with scenarios {
  with_show(() => {
    slow = each(Desk.all)
    for kind in ["read", "recall"] { Stage.slow_down(slow, kind, 4s) }
    process = start_command(arguments)
    wait(1s * each(1..8))
    process.signal(:stop)
    wait(each(2s, 1m))
    process.signal(:cont)
    expect process.wait_for_exit(1m) == 0
    expect Stage.heard() == show_mix()
  })
}

test "a stall doesn't cost a desk the first try of its revert" with scenarios {
  with_show(() => {
    Stage.plan_mishap(:monitor, "recall", :reject)
    Stage.slow_down(each(Desk.all), "revert", 4s)
    process = start_command(arguments)
    wait(1s)
    process.signal(:stop)
    wait(1m)
    process.signal(:cont)
    expect process.wait_for_exit(1m) == 1
    expect Stage.requests().count(((_, kind)) => kind == "revert") == 3
    expect Stage.heard() == soundcheck_mix()
  })
}

test "a state that comes as its time runs out is either good for a recall, or changes nothing"
    with scenarios {
  with_show(() => {
    Stage.slow_down(:monitor, "read", 5s + 1ms * each(-10..=10))
    ran = run_command(arguments)
    if ran.exit_code == 0 {
      expect Stage.heard() == show_mix()
    } else {
      expect ran.stderr == "monitor: capture failed: it timed out\nNo desk was changed.\n"
      expect not Stage.requests().any(((_, kind)) => kind == "recall")
    }
  })
}

test "each desk has its own bridge, which is asked to exit at the end" with scenarios {
  with_show(() => {
    expect run_command("show.json --foh a --monitor b --broadcast c").exit_code == 0
    expect Exec.calls == [["a", "foh"], ["b", "monitor"], ["c", "broadcast"]]
    expect Exec.start_settings.all(start => start.error is :inherit)
    for desk in Desk.all {
      kinds = Stage.requests().filter(((asked, _)) => asked == desk).map(((_, kind)) => kind)
      expect kinds == ["read", "recall", "exit"]
    }
  })
}

test "a signal can't leave the desks half recalled" with scenarios {
  with_show(() => {
    Stage.plan_mishap(:monitor, "recall", :hang)
    process = start_command(arguments)
    signal = each(unix.SignalKind.all.filter(kind => kind.can_be_received))
    for _ in 0..2 {
      wait(1s)
      process.signal(signal)
    }

    expect process.wait_for_exit(1m) == 1
    expect process.stderr()
      == "monitor: recall failed: it timed out\nAll three desks were reverted.\n"
    expect Stage.heard() == soundcheck_mix()
  })
}

test "Ctrl-C cancels a recall while the states are being read" with scenarios {
  with_show(() => {
    Stage.slow_down(:monitor, "read", 4s)
    process = start_command(arguments)
    wait(1s)
    process.signal(:int)
    expect process.wait_for_exit(1m) == 1
    expect process.stderr() == canceled
    expect Stage.heard() == soundcheck_mix()
  })
}

test "only SIGINT and SIGTERM cancel a run" with scenarios {
  with_show(() => {
    signal = each(unix.SignalKind.all.filter(kind => kind.can_be_received))
    Stage.slow_down(:monitor, "read", 4s)
    process = start_command(arguments)
    wait(1s)
    process.signal(signal)
    expect process.wait_for_exit(1m) == if signal is :int | :term { 1 } else { 0 }
  })
}

test "a signal at any moment cancels the run just if no recall has gone out" with scenarios {
  sim.set_max_delay(0ms)  // So that a recall reaches its desk the moment that it's sent.
  with_show(() => {
    Stage.slow_down(each(Desk.all), "read", 100ms)
    Stage.slow_down(:foh, "recall", 1s)
    process = start_command(arguments)
    wait(1ms * each(90..=110))
    was_sent = Stage.requests().any(((_, kind)) => kind == "recall")
    process.signal(each(:int, :term))
    exit_code = process.wait_for_exit(1m)
    wait(2h)
    if was_sent {
      expect exit_code == 0 and Stage.heard() == show_mix()
    } else {
      expect exit_code == 1 and process.stderr() == canceled
      expect Stage.requests().all(((_, kind)) => kind == "read")
    }
  })
}

test "a canceled run ends at once, and blames just the desks that had failed" (
  mishaps: [Mishap?; 2],
) with scenarios {
  with_show(() => {
    var report = ""
    for at, desk in [Desk.foh, :broadcast] {
      mishap = mishaps[at] else continue
      Stage.plan_mishap(desk, "read", mishap)
      if mishap is :hang | :land_late { continue }
      report.add("{desk.name}: capture failed: {reason_for(mishap)}\n")
    }

    Stage.plan_mishap(:monitor, "read", :hang)
    process = start_command(arguments)
    wait(1s)
    process.signal(:term)
    expect process.wait_for_exit(500ms) == 1
    expect process.stderr() == report + canceled
    wait(2h)

    // They were killed, not asked to exit.
    expect Stage.requests().all(((_, kind)) => kind == "read")
  })
}

test "after a failed capture, Ctrl-C ends the wait for a bridge to exit" with scenarios {
  with_show(() => {
    Stage.plan_mishap(:foh, "read", :reject)
    Stage.slow_down(:monitor, "exit", 1h)
    process = start_command(arguments)
    wait(1s)
    process.signal(:int)
    expect process.wait_for_exit(500ms) == 1
    expect process.stderr()
      == "foh: capture failed: {reason_for(:reject)}\nNo desk was changed.\n{canceled}"
  })
}

test "after a recall, Ctrl-C is ignored even while a bridge is slow to exit" with scenarios {
  with_show(() => {
    is_rejected = each(false, true)
    if is_rejected { Stage.plan_mishap(:foh, "recall", :reject) }
    Stage.slow_down(:monitor, "exit", 4s)
    began = Clock.monotonic()
    process = start_command(arguments)
    wait(1s)
    process.signal(:int)
    expect process.wait_for_exit(1m) == if is_rejected { 1 } else { 0 }
    expect Clock.monotonic() - began >= 4s and not process.stderr().contains("canceled")
  })
}

test "the desks work at the same time, so three that hang cost one timeout" with scenarios {
  with_show(() => {
    for desk in Desk.all { Stage.plan_mishap(desk, "recall", :hang) }
    began = Clock.monotonic()
    expect run_command("{arguments} --timeout 2s").stderr.count("it timed out") == 3
    expect 2s <= Clock.monotonic() - began < 3s
  })
}

test "a bad command line or snapshot starts no bridge" with scenarios {
  with_show(() => {
    expect run_command("show.json --foh bridge").exit_code == 2
    expect run_command("{arguments} --timeout 0s").exit_code == 2
    expect run_command(arguments.replace("show", "x"))
      == CommandResult { exit_code: 2, stderr: "recall: \"x.json\": no such file or folder\n" }

    write_file("show.json", show.replace(`, "kick": 12`, ""))
    expect run_command(arguments) == CommandResult {
      exit_code: 2,
      stderr: "recall: invalid snapshot: monitor owns \"kick\", but has no gain for it\n",
    }

    expect Exec.calls.is_empty()
  })
}

const journal_file = "journal/recalls.journal"

const unfinished = CommandResult {
  exit_code: 4,
  stderr: "The last recall is unfinished. Run with --recover.\n",
}

const in_use = CommandResult { exit_code: 4, stderr: "Another recall is running.\n" }

// Ids only have to differ within a run.
fn run_next(command: Str) -> CommandResult {
  Stage.forget_ids()
  run_command(command)
}

test "a run is refused at once while another is using the journal" with scenarios {
  with_show(() => {
    Stage.slow_down(:monitor, each("read", "recall", "exit"), 4s)
    first = start_command(journaled)
    wait(1s)
    began = Clock.monotonic()
    expect run_command(journaled) == in_use
    expect Clock.monotonic() - began < 100ms and Exec.calls.size == 3
    expect first.wait_for_exit(1m) == 0
    expect run_next(journaled).exit_code == 0
  })
}

test "a killed run isn't using the journal" with scenarios {
  with_show(() => {
    Stage.plan_mishap(:monitor, "read", :hang)
    first = start_command(journaled)
    wait(1s)
    first.signal(:kill)
    _ = first.wait_for_exit(1s)
    expect run_next(journaled).exit_code == 0
  })
}

test "a journal that can't be opened starts no bridge" with scenarios {
  with_show(() => {
    write_file("journal", "set list")
    expect run_command(journaled) == CommandResult {
      exit_code: 2,
      stderr: "recall: the journal can't be opened: \"journal\": it isn't a folder\n",
    }

    expect Exec.calls.is_empty() and read_file("journal") == "set list"
  })
}

// Kills the command once two desks have applied their recalls, and the monitor hasn't.
fn kill_halfway(command: Str) {
  Stage.forget_ids()
  Stage.plan_mishap(:monitor, "recall", :hang)
  process = start_command(command)
  wait(1s)
  process.signal(:kill)
  _ = process.wait_for_exit(1s)
}

fn fail_revert(desk: Desk) {
  for _ in 0..2 { Stage.plan_mishap(desk, "revert", :reject) }
}

test "a kill or exit 3 leaves a run unfinished, and then no recall starts" with scenarios {
  with_show(() => {
    if each(false, true) {
      kill_halfway(journaled)
    } else {
      Stage.plan_mishap(:monitor, "recall", :reject)
      fail_revert(each(Desk.all))
      expect run_next(journaled).exit_code == 3
    }

    scenarios.power_loss()
    started = Exec.calls.size
    expect run_next(journaled) == unfinished and run_next(undo) == unfinished
    expect Exec.calls.size == started
  })
}

test "a run that changed nothing, or was reverted, is finished" with scenarios {
  with_show(() => {
    Stage.plan_mishap(:monitor, each("read", "recall"), :reject)
    expect run_next(journaled).exit_code == 1
    expect run_next(journaled).exit_code == 0
  })
}

test "a cancel while the reverts are being saved sends no recall, and is finished" with scenarios {
  with_show(() => {
    Stage.slow_down(:monitor, "read", 1s)
    process = start_command(journaled)
    wait(500ms)
    set_disk_fault(:slow(1s))
    wait(1s * each(1, 2))
    process.signal(each(:int, :term))
    expect process.wait_for_exit(1m) == 1 and process.stderr() == canceled
    expect Stage.requests().all(((_, kind)) => kind == "read")
    expect run_next(journaled).exit_code == 0
  })
}

test "if the reverts can't be saved, no recall is sent" with scenarios {
  with_show(() => {
    Stage.slow_down(:monitor, "read", 1s)
    process = start_command(journaled)
    wait(500ms)
    set_disk_fault(each(:full, :error, :error_after(1)))  // The last leaves the new file in place.
    expect process.wait_for_exit(1m) == 1
    expect process.stderr().lines().last_items(2) is [cause, "No desk was changed."]
      and cause.starts_with("The reverts couldn't be saved: journal")
    expect Stage.requests().all(((_, kind)) => kind == "read" or kind == "exit")
  })
}

test "a save that fails at any step doesn't leave a run that sent nothing unfinished"
    with scenarios {
  with_show(() => {
    Stage.slow_down(:monitor, "read", 1s)
    process = start_command(journaled)
    wait(500ms)
    step = each(0..5)
    main_host().edit_disk((edit disk) => disk.failing_changes = [step])
    expect process.wait_for_exit(1m) == 1
    expect process.stderr().lines().size == 2 and Stage.heard() == soundcheck_mix()
    expect run_next(journaled).exit_code == 0
  })
}

test "if the last save fails, the exit code tells of the desks, and a success comes with a warning"
    with scenarios {
  with_show(() => {
    exit_code = each(0, 1, 3)
    if exit_code != 0 { Stage.plan_mishap(:monitor, "recall", :reject) }
    if exit_code == 3 { fail_revert(:foh) }
    Stage.slow_down(:monitor, "recall", 1s)
    process = start_command(journaled)
    wait(500ms)
    set_disk_fault(:full)
    expect process.wait_for_exit(1m) == exit_code
    expect process.stderr().starts_with("recall: the journal couldn't be brought up to date: ")
    if exit_code == 0 {
      expect process.stderr().lines() is [_, second] and second == advice
    } else {
      expect not process.stderr().contains(advice)
    }

    set_disk_fault(:ok)
    expect run_next(journaled) == unfinished and run_next(recovery) == recovered
    expect Stage.heard() == soundcheck_mix()
  })
}

const advice = "If the next run asks for --recover, that takes this scene back. To keep it, delete the journal's folder."

test "a damaged journal starts no bridge, and isn't overwritten" with scenarios {
  with_show(() => {
    kill_halfway(journaled)
    whole = read_file_bytes(journal_file) else panic("it was saved")
    var variants: List<List<u8>> = [whole + [0], List.filled(whole.size, u8(0))]
    for at in 0..whole.size {
      var flipped = copy whole
      flipped[at] ^= 1
      variants.append([flipped, copy whole[..at]])
    }

    for turn, damaged in variants {
      write_file(journal_file, damaged)
      expect run_command([journaled, undo, recovery][turn % 3])
        == CommandResult { exit_code: 2, stderr: "recall: the journal is damaged\n" }
      expect read_file_bytes(journal_file) == damaged
    }

    expect Exec.calls.size == 3
  })
}

const recovered = CommandResult { stdout: "All three desks were reverted.\n" }
const nothing_to_recover = CommandResult { stdout: "There is nothing to recover.\n" }

// Runs the command, and returns its result with the requests that it made, sorted by desk.
fn run_and_list(command: Str) -> (CommandResult, List<(Desk, Text)>) {
  earlier = Stage.requests().size
  ran = run_next(command)
  requests = Stage.requests()[earlier..].filter(((_, kind)) => kind != "exit")
  (ran, requests.sorted_by(((desk, _)) => Int(desk)))
}

test "a recovery puts back a recall that was killed halfway, and reads no state" with scenarios {
  with_show(() => {
    Stage.show_stale_gain(:broadcast, "vocal", "45")
    kill_halfway(journaled)
    expect Stage.heard() != soundcheck_mix() and Stage.heard() != show_mix()
    Stage.slow_down(each(Desk.all), "revert", 1s)
    expect run_and_list(recovery) == (recovered, Desk.all.map(desk => (desk, "revert")))
    wait(2h)
    expect Stage.heard() == soundcheck_mix()
    expect run_next(recovery) == nothing_to_recover
    expect run_next(journaled).exit_code == 0
  })
}

test "with nothing unfinished, a recovery starts no bridge" with scenarios {
  with_show(() => {
    expect run_next(journaled).exit_code == 0
    expect run_next(recovery) == nothing_to_recover
    expect Exec.calls.size == 3
  })
}

const no_journal = CommandResult { exit_code: 2, stderr: "There is no journal in that folder.\n" }

fn disk_contents() -> (Map<Text, List<u8>>, Map<Text, Bool>) {
  main_host().edit_disk(disk => (disk.files, disk.folders))
}

test "a recovery with the wrong folder gives no all clear, and makes nothing" with scenarios {
  with_show(() => {
    Stage.plan_mishap(:monitor, "recall", :reject)
    fail_revert(:monitor)
    expect run_next(journaled).exit_code == 3
    write_file("other/setlist.txt", "intro\n")
    folder = each("jornal", "gig/journal", "other")
    before = disk_contents()
    expect run_next(recovery.replace("journal journal", "journal {folder}")) == no_journal
    expect disk_contents() == before and Exec.calls.size == 3
    expect run_next(recovery) == recovered
  })
}

test "a folder holds no journal until a recall's states have been saved there" with scenarios {
  with_show(() => {
    expect run_next(undo) == nothing_to_undo and run_next(recovery) == no_journal

    Stage.plan_mishap(:monitor, "read", :hang)
    first = start_command(journaled)
    wait(1s)
    expect run_command(recovery) == in_use
    expect first.wait_for_exit(1m) == 1 and run_next(recovery) == no_journal

    kill_halfway(journaled)
    scenarios.remove_file(journal_file)
    expect run_next(recovery) == no_journal and Exec.calls.size == 6
  })
}

test "each exit 3 narrows the recovery to the desks that it says to check" with scenarios {
  with_show(() => {
    Stage.plan_mishap(:monitor, "recall", :reject)
    for desk in [Desk.foh, :broadcast] { fail_revert(desk) }
    expect run_next(journaled).stderr.ends_with("Check by hand: foh, broadcast.\n")

    fail_revert(:broadcast)
    (ran, requests) = run_and_list(recovery)
    expect requests == [(:foh, "revert"), (:broadcast, "revert"), (:broadcast, "revert")]
    expect ran.exit_code == 3
      and ran.stdout == ""
      and ran.stderr.lines() == [
        "broadcast: revert failed: {reason_for(:reject)}",
        "THE DESKS MAY DISAGREE. Check by hand: broadcast.",
      ]

    expect run_next(journaled) == unfinished
    started = Exec.calls.size
    expect run_and_list(recovery) == (recovered, [(:broadcast, "revert")])
    expect Exec.calls.size == started + 1
  })
}

test "a recovery waits one timeout for what's left of a killed run, and no longer" with scenarios {
  with_show(() => {
    kill_halfway(journaled)
    Stage.forget_ids()
    leftover = main_host().run_function(() => io.lock("journal/bridges.lock", shared: true))
    process = start_command(recovery)
    wait(4900ms)
    expect process.exit_code() is none and Exec.calls.size == 3
    if each(false, true) {
      _ = take leftover
      expect process.wait_for_exit(200ms) == 0
    } else {
      expect process.wait_for_exit(200ms) == 4 and process.stderr() == in_use.stderr
      expect Exec.calls.size == 3 and run_next(journaled) == unfinished
      _ = take leftover
      expect run_next(recovery) == recovered
    }

    expect Stage.heard() == soundcheck_mix()
  })
}

test "the bridges of a recall, an undo and a recovery all carry the journal's lock" with scenarios {
  with_show(() => {
    expect run_next(journaled).exit_code == 0
    kill_halfway(undo)
    expect run_next(recovery) == recovered
    expect Exec.start_settings.count(start => start.extra_fds.size == 1) == 9
  })
}

test "a recovery goes ahead where the bridges' lock can't be made" with scenarios {
  with_show(() => {
    kill_halfway(journaled)
    scenarios.remove_file("journal/bridges.lock")
    set_disk_fault(:full)
    expect run_next(recovery).exit_code == 0 and Stage.heard() == soundcheck_mix()
  })
}

test "a recovery survives one mishap" (desk: Desk, mishap: Mishap) with scenarios {
  with_show(() => {
    kill_halfway(journaled)
    Stage.plan_mishap(desk, "revert", mishap)
    expect run_next(recovery) == recovered
    expect Stage.heard() == soundcheck_mix()
  })
}

test "a recovery ignores signals, and keeps other runs out" with scenarios {
  with_show(() => {
    kill_halfway(journaled)
    Stage.forget_ids()
    Stage.slow_down(:foh, "revert", 4s)
    process = start_command(recovery)
    wait(1s)
    process.signal(each(unix.SignalKind.all.filter(kind => kind.can_be_received)))
    expect run_command(recovery) == in_use and run_command(journaled) == in_use
    expect process.wait_for_exit(1m) == 0 and process.stderr() == ""
    expect Stage.heard() == soundcheck_mix()
  })
}

test "a recovery that can't be noted says so, and can be run again" with scenarios {
  with_show(() => {
    kill_halfway(journaled)
    set_disk_fault(:full)
    ran = run_next(recovery)
    expect ran.exit_code == 0 and ran.stdout == recovered.stdout
    expect ran.stderr.starts_with("recall: the journal couldn't be brought up to date: ")
    expect ran.stderr.lines().size == 1
    set_disk_fault(:ok)
    expect run_next(recovery) == recovered
  })
}

test "any other mix of options starts no bridge, and makes no journal" with scenarios {
  (words, message) = each(
    ("", "too few arguments for SNAPSHOT: expected 1"),
    ("--journal journal", "too few arguments for SNAPSHOT: expected 1"),
    ("--undo", "--undo and --recover need --journal"),
    ("--recover", "--undo and --recover need --journal"),
    ("show.json --undo --journal journal", "give just one of SNAPSHOT, --undo and --recover"),
    ("show.json --recover --journal journal", "give just one of SNAPSHOT, --undo and --recover"),
    ("--undo --recover --journal journal", "give just one of SNAPSHOT, --undo and --recover"),
    ("show.json --steps 1 --journal journal", "--steps needs --undo"),
    ("--recover --steps 2 --journal journal", "--steps needs --undo"),
    ("--undo --steps 2", "--undo and --recover need --journal"),
  )

  with_show(() => {
    expect run_command(arguments.replace("show.json", words))
      == CommandResult { exit_code: 2, stderr: "recall: {message} (see --help)\n" }
    expect Exec.calls.is_empty()
    expect not main_host().edit_disk(disk => disk.is_folder("journal"))
  })
}

const undone = CommandResult { stdout: "All three desks confirmed the undo.\n" }
const nothing_to_undo = CommandResult { exit_code: 2, stderr: "There is nothing to undo.\n" }

test "an undo takes back just what the recall set, at its owner's reading" with scenarios {
  with_show(() => {
    Stage.show_stale_gain(:broadcast, "vocal", "45")
    Stage.show_stale_gain(:foh, "kick", "46")
    expect run_next(journaled).exit_code == 0
    Stage.move_by_hand("foh eq", "[100,0.70]")
    Stage.move_by_hand("foh fader", "2")
    Stage.slow_down(each(Desk.all), "recall", 1s)
    expect run_next(undo) == undone

    var expected = soundcheck_mix()
    expected["foh eq"] = "[100,0.70]"
    expect Stage.heard() == expected
    expect run_and_list(undo) == (nothing_to_undo, []) and Exec.calls.size == 6
  })
}

test "each undo goes one recall further back, for the latest ten" with scenarios {
  with_show(() => {
    recall_cues(12)

    // This one isn't confirmed, so it doesn't push out the oldest.
    kill_halfway(journaled)
    expect run_next(recovery) == recovered
    for fader in reverse 2..12 {
      expect run_next(undo) == undone
      expect Stage.heard().get("foh fader") == "{fader}"
    }

    expect run_next(undo) == nothing_to_undo
  })
}

test "an undo that isn't confirmed is put back, and can be tried again, singly or together"
    with scenarios {
  (steps, command): (Int, Text) = each((1, undo), (3, "{undo} --steps 3"))
  with_show(() => {
    recall_cues(steps)
    before = Stage.heard()
    expect before.get("foh fader") == "{steps}"
    match each("rejected", "not reverted", "killed", "canceled") {
      "rejected" => {
        Stage.plan_mishap(:foh, "recall", :reject)
        expect run_next(command) == CommandResult {
          exit_code: 1,
          stderr: "foh: recall failed: {reason_for(:reject)}\nAll three desks were reverted.\n",
        }
      }
      "not reverted" => {
        Stage.plan_mishap(:foh, "recall", :reject)
        fail_revert(:monitor)
        expect run_next(command).exit_code == 3 and run_next(recovery) == recovered
      }
      "killed" => {
        kill_halfway(command)
        expect run_next(command) == unfinished and run_next(recovery) == recovered
      }
      else => {
        Stage.forget_ids()
        Stage.plan_mishap(:foh, "read", :hang)
        process = start_command(command)
        wait(1s)
        process.signal(:int)
        expect process.wait_for_exit(1m) == 1 and process.stderr() == canceled
      }
    }

    expect Stage.heard() == before
    for retry in each<List<Text>>([command], List.filled(steps, undo)) {
      expect run_next(retry) == undone
    }

    expect Stage.heard() == soundcheck_mix() and run_next(undo) == nothing_to_undo
  })
}

test "however a run dies, a recovery leaves it whole or taken back, and undo knows which"
    with scenarios {
  set_time_limit(120s)
  with_show(() => {
    is_undo = each(false, true)
    if is_undo { expect run_next(journaled).exit_code == 0 }
    before = Stage.heard()
    if each(false, true) { Stage.plan_mishap(:monitor, "recall", :reject) }
    ran = simulate(() => run_next(if is_undo { undo } else { journaled }))
    was_confirmed = Stage.heard() != before and ran.exit_code is not (1 | 2 | 3)
    Stage.drop_plan()
    if each(false, true) { scenarios.power_loss() }
    if read_file_bytes(journal_file) is none {
      expect not Stage.requests().any(((_, kind)) => kind == "recall")
      expect run_next(recovery) == no_journal
    } else {
      expect run_next(recovery).exit_code == 0
    }

    wait(2h)

    // Only a run that said so may be taken back after its success, and no other run says so.
    if ran.stderr.contains(advice) { expect was_confirmed }
    was_warned = ran.stderr.contains(advice) or Stderr.write returned :failed(_)
    if ran.exit_code == 0 and not was_warned { expect Stage.heard() != before }
    if ran.exit_code is 1 | 2 | 3 { expect Stage.heard() == before }
    if Stage.heard() == show_mix() { expect run_next(undo) == undone }
    expect Stage.heard() == soundcheck_mix() and run_next(undo) == nothing_to_undo
  })
}

test "however a recovery dies, it can be run again" with scenarios {
  with_show(() => {
    kill_halfway(journaled)
    _ = simulate(() => run_next(recovery))
    expect run_next(recovery).exit_code == 0
    wait(2h)
    expect Stage.heard() == soundcheck_mix() and run_next(undo) == nothing_to_undo
  })
}

test "once there's nothing to recover, a power cut doesn't bring it back" with scenarios {
  with_show(() => {
    kill_halfway(journaled)
    set_disk_fault(:error_after(2))  // The new file is in place, but its name isn't synced.
    expect run_next(recovery).stderr.contains("couldn't be brought up to date")
    set_disk_fault(:ok)
    expect run_next(recovery) == nothing_to_recover
    scenarios.power_loss()
    expect run_next(recovery) == nothing_to_recover
  })
}

test "of several runs that start together, just one reaches the desks" with scenarios {
  with_show(() => {
    Stage.slow_down(:foh, "recall", 4s)
    processes = [0, 1, 2].map(_ => start_command(journaled))
    exit_codes = processes.map(process => process.wait_for_exit(1m) else panic("it exits"))
    expect exit_codes.sorted() == [0, 4, 4] and Exec.calls.size == 3
  })
}

// Recalls a cue for each of the front-of-house fader's positions, from 1 up.
fn recall_cues(count: Int) {
  for fader in 1..=count {
    write_file("show.json", show.replace("-3", "{fader}"))
    expect run_next(journaled).exit_code == 0
  }
}

test "several steps are one read and one recall a desk, and the next undo goes on from there"
    with scenarios {
  with_show(() => {
    recall_cues(11)
    steps = each(1, 3, 10)
    requests: List<(Desk, Text)> = Desk.all.flat_map(desk => [(desk, "read"), (desk, "recall")])
    expect run_and_list("{undo} --steps {steps}") == (undone, requests)
    expect Stage.heard().get("foh fader") == "{11 - steps}"
    if steps == 10 {
      expect run_next(undo) == nothing_to_undo
    } else {
      expect run_next(undo) == undone and Stage.heard().get("foh fader") == "{10 - steps}"
    }
  })
}

test "with too few recalls left, an undo says how many and starts no bridge" with scenarios {
  (left, message) = each(
    (0, "There is nothing to undo."),
    (1, "Only 1 can be undone."),
    (3, "Only 3 can be undone."),
  )

  with_show(() => {
    recall_cues(left)
    saved = read_file_bytes(journal_file)
    expect run_next("{undo} --steps 4") == CommandResult { exit_code: 2, stderr: "{message}\n" }
    expect Exec.calls.size == 3 * left and read_file_bytes(journal_file) == saved
  })
}

test "a journal in use or an unfinished run is refused before the recalls are counted"
    with scenarios {
  with_show(() => {
    recall_cues(each(0, 1))
    Stage.forget_ids()
    Stage.plan_mishap(:monitor, "recall", :hang)
    process = start_command(journaled)
    wait(1s)
    expect run_command("{undo} --steps 3") == in_use
    process.signal(:kill)
    _ = process.wait_for_exit(1s)
    expect run_command("{undo} --steps 3") == unfinished
  })
}

test "steps that aren't a whole number from 1 to 10 are a bad command line" with scenarios {
  with_show(() => {
    recall_cues(2)
    for steps in ["0", "11", "-1", "1.5", "2.0", "1e0", "two", "", "18446744073709551617"] {
      ran = run_next("{undo} --steps={steps}")
      expect ran.exit_code == 2 and ran.stderr.ends_with("(see --help)\n")
    }

    expect Exec.calls.size == 6
  })
}

// Which desk owns each preamp that a cue sets, and which of `cue_controls` it sets.
data Cue { owners: [Desk?; 2], sets: [Bool; 4] }

const cue_controls: List<(Desk, Text)> = [
  (:foh, "fader"),
  (:foh, "eq"),
  (:monitor, "fader"),
  (:broadcast, "mute"),
]

// Every desk's section has the gains, whoever owns them.
fn Cue.snapshot(self, value: Int) -> Text {
  gains = by_preamp([@owners[0].map(_ => value), @owners[1].map(_ => value)])
  sections = Desk.all.map(desk => {
    var controls = Map<Text, Int>()
    for at, (holder, name) in cue_controls {
      if holder == desk and @sets[at] { controls[name] = value }
    }

    "\"{desk.name}\":\{\"gains\":{gains},\"controls\":{json.encode(controls)}}"
  })

  "\{\"owners\":{by_preamp(@owners)},\"desks\":\{{sections.join(",")}}}"
}

// The model of a single undo: what the cue sets, as it stood in the mix before.
fn Cue.undo(self, before: Mix) -> List<Change> {
  var settings = List<(Desk, Text)>()
  for at, preamp in preamps {
    if @owners[at] is some(owner) { settings.push((owner, preamp)) }
  }

  for at, (desk, name) in cue_controls {
    if @sets[at] { settings.push((desk, "{desk.name} {name}")) }
  }

  settings.map(((desk, name)) => Change { desk, name, value: before[name] })
}

// Moves everything, to values that are new and that would show if they were rounded.
fn move_all_by_hand(turn: Int) {
  for at, name in soundcheck_mix().keys() { Stage.move_by_hand(name, "-{turn}.{at}0") }
}

// Each round is two cues, and then perhaps an undo.
type Round = (Cue, Cue, Steps?)

fn check_against_single_undos(rounds: [Round]) {
  with_show(() => {
    var undos = List<List<Change>>()
    for turn, (first, second, going_back) in rounds {
      for at, cue in [first, second] {
        move_all_by_hand(3 * turn + at)
        undos.push(cue.undo(Stage.heard()))
        if undos.size > 10 { _ = undos.remove(0) }
        write_file("show.json", cue.snapshot(2 * turn + at))
        expect run_next(journaled).exit_code == 0
      }

      steps = going_back else continue
      move_all_by_hand(3 * turn + 2)
      _ = Stage.take_changes()
      var mix = Stage.heard(), last_changes = Map<Text, Change>()
      ran = run_next("{undo} --steps {steps}")
      if steps > undos.size {
        expect ran == CommandResult { exit_code: 2, stderr: "Only {undos.size} can be undone.\n" }
      } else {
        expect ran == undone
        for _ in 0..steps {
          for change in undos.pop() else panic("they were counted") {
            mix[change.name] = change.value
            last_changes[change.name] = change
          }
        }
      }

      expect Stage.heard() == mix
      expect Stage.take_changes().sorted_by(change => change.name[..])
        == last_changes.values().sorted_by(change => change.name[..])
    }
  })
}

test "an undo of several steps sends just what single undos would end on" (rounds: [Round; 6])
    with scenarios {
  check_against_single_undos(rounds)
}

// A quick run tries too few generated shows to be sure of meeting these.
test "several steps match single undos however a preamp changes owners" with scenarios {
  owners: [Desk?; 3] = [each(none, :foh), each(none, :foh, :monitor), each(none, :foh, :broadcast)]
  cues = owners.map(owner => Cue { owners: [owner, :monitor], sets: [owner is none; 4] })
  check_against_single_undos([(cues[0], cues[0], none), (cues[1], cues[2], 3)])
}

test "a gain that changed owners is put back through the desk that the steps sent it to"
    with scenarios {
  with_show(() => {
    recall_cues(1)
    write_file("show.json", show.replace(`"vocal": "foh"`, `"vocal": "broadcast"`))
    expect run_next(journaled).exit_code == 0
    before = Stage.heard()
    Stage.show_stale_gain(:broadcast, "vocal", "45")
    _ = Stage.take_changes()
    if each(false, true) {
      kill_halfway("{undo} --steps 2")
      expect run_next(recovery) == recovered
    } else {
      Stage.plan_mishap(:monitor, "recall", :reject)
      expect run_next("{undo} --steps 2").exit_code == 1
    }

    expect Stage.heard() == before
    expect Stage.take_changes().filter(change => change.name == "vocal")
      == ["20.0", "33"].map(value => Change { desk: :foh, name: "vocal", value })
  })
}

test "however an undo of several steps dies, all of them are taken back or none" with scenarios {
  set_time_limit(120s)
  with_show(() => {
    recall_cues(2)
    before = Stage.heard()
    jump = "{undo} --steps 2"
    _ = Stage.take_changes()
    _ = simulate(() => run_next(jump))
    if each(false, true) { scenarios.power_loss() }
    expect run_next(recovery).exit_code == 0
    wait(2h)
    if Stage.heard() == before { expect run_next(jump) == undone }
    expect Stage.heard() == soundcheck_mix() and run_next(undo) == nothing_to_undo

    // The first cue's fader is the scene in between.
    expect not Stage.take_changes().has(Change { desk: :foh, name: "foh fader", value: "1" })
  })
}
