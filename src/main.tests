// What the tests in end_to_end/ share. They run the real main on a simulated machine.
import json { Json }
import server/scenarios { CommandResult, run_command, start_command, wait, write_file }
import ./desk { Desk }
import ./samples { show }
import ./stage { Mishap, Mix, Stage }

// Command lines.
pub const arguments = "show.json --foh bridge --monitor bridge --broadcast bridge"
pub const journaled = "{arguments} --journal journal"
pub const recovery = journaled.replace("show.json", "--recover")
pub const undo = journaled.replace("show.json", "--undo")

pub const journal_file = "journal/recalls.journal"

// What the command says.
pub const undone = CommandResult { stdout: "All three desks confirmed the undo.\n" }
pub const recovered = CommandResult { stdout: "All three desks were reverted.\n" }
pub const nothing_to_undo = CommandResult { exit_code: 2, stderr: "There is nothing to undo.\n" }
pub const nothing_to_recover = CommandResult { stdout: "There is nothing to recover.\n" }

pub const no_journal = CommandResult {
  exit_code: 2,
  stderr: "There is no journal in that folder.\n",
}

pub const in_use = CommandResult { exit_code: 4, stderr: "Another recall is running.\n" }
pub const canceled = "The recall was canceled.\nNo desk was changed.\n"
pub const advice = "If the next run asks for --recover, that takes this scene back. To keep it, delete the journal's folder."

pub const unfinished = CommandResult {
  exit_code: 4,
  stderr: "The last recall is unfinished. Run with --recover.\n",
}

pub table reason_for(mishap: Mishap) -> Str {
  :reject             => `the desk rejected it: "locked"`
  :crash              => "its bridge exited with code 9"
  :hang or :land_late => "it timed out"
  :babble             => `its bridge gave a bad answer: "type": must be state, recalled, reverted or rejected`
}

pub fn show_mix() -> Mix {
  Map.of_pairs([
    ("vocal", "31.50"),
    ("kick", "12"),
    ("foh fader", "-3"),
    ("foh eq", "[80,0.70]"),
    ("monitor fader", "-6"),
    ("broadcast mute", "false"),
  ])
}

pub const preamps: List<Text> = ["vocal", "kick"]

pub fn by_preamp<T: Json + Copy>(values: [T?; 2]) -> Text {
  var object = Map<Text, T>()
  for at, preamp in preamps {
    if values[at] is some(value) { object[preamp] = value }
  }

  json.encode(object)
}

pub fn with_show(story: fn()) {
  scenarios.run(
    main,
    autostart: false,
    settings: ["RECALL_NO_RESTART=1"],  // A simulated process can't restart.
    files: [("show.json", show)],
    other_programs: _ => stage.bridge(),
    story,
  )
}

// Ids only have to differ within a run.
pub fn run_next(command: Str) -> CommandResult {
  Stage.forget_ids()
  run_command(command)
}

// Runs the command, and returns its result with the requests that it made, sorted by desk.
pub fn run_and_list(command: Str) -> (CommandResult, List<(Desk, Text)>) {
  earlier = Stage.requests().size
  ran = run_next(command)
  requests = Stage.requests()[earlier..].filter(((_, kind)) => kind != "exit")
  (ran, requests.sorted_by(((desk, _)) => Int(desk)))
}

// Recalls a cue for each of the front-of-house fader's positions, from 1 up.
pub fn recall_cues(count: Int) {
  for fader in 1..=count {
    write_file("show.json", show.replace("-3", "{fader}"))
    expect run_next(journaled).exit_code == 0
  }
}

// Kills the command once two desks have applied their recalls, and the monitor hasn't.
pub fn kill_halfway(command: Str) {
  Stage.forget_ids()
  Stage.plan_mishap(:monitor, "recall", :hang)
  process = start_command(command)
  wait(1s)
  process.signal(:kill)
  _ = process.wait_for_exit(1s)
}

pub fn fail_revert(desk: Desk) {
  for _ in 0..2 { Stage.plan_mishap(desk, "revert", :reject) }
}
