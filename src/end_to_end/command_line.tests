// What the command refuses before it starts any bridge.
import exec
import server/scenarios { CommandResult, main_host, run_command, write_file }
import ../main { arguments, recall_cues, run_next, undo, with_show }
import ../samples { show }
import ../stage { Rig, Stage }

with Stage = Rig.new()

test "a bad command line or snapshot starts no bridge" with scenarios {
  with_show(() => {
    expect run_command("show.json --foh bridge").exit_code == 2
    expect run_command("{arguments} --timeout 0s").exit_code == 2
    expect run_command(arguments.replace("show", "x"))
      == CommandResult { exit_code: 2, stderr: "recall: \"x.json\": no such file or folder\n" }

    write_file("show.json", show.replace(`, "kick": 12`, ""))
    expect run_command(arguments) == CommandResult {
      exit_code: 2,
      stderr: "recall: invalid snapshot: monitor owns \"kick\", but has no gain for it\n",
    }

    write_file("show.json", show.replace(`"kick": 13`, `"snare": 13`))
    expect run_command(arguments) == CommandResult {
      exit_code: 2,
      stderr: "recall: invalid snapshot: broadcast has a gain for \"snare\", which has no owner\n",
    }

    expect Exec.calls.is_empty()
  })
}

test "any other mix of options starts no bridge, and makes no journal" with scenarios {
  (words, message) = each(
    ("", "too few arguments for SNAPSHOT: expected 1"),
    ("--journal journal", "too few arguments for SNAPSHOT: expected 1"),
    ("--undo", "--undo and --recover need --journal"),
    ("--recover", "--undo and --recover need --journal"),
    ("show.json --undo --journal journal", "give just one of SNAPSHOT, --undo and --recover"),
    ("show.json --recover --journal journal", "give just one of SNAPSHOT, --undo and --recover"),
    ("--undo --recover --journal journal", "give just one of SNAPSHOT, --undo and --recover"),
    ("show.json --steps 1 --journal journal", "--steps needs --undo"),
    ("--recover --steps 2 --journal journal", "--steps needs --undo"),
    ("--undo --steps 2", "--undo and --recover need --journal"),
    ("show.json --undo", "--undo and --recover need --journal"),
    ("--steps 2", "too few arguments for SNAPSHOT: expected 1"),
  )

  with_show(() => {
    expect run_command(arguments.replace("show.json", words))
      == CommandResult { exit_code: 2, stderr: "recall: {message} (see --help)\n" }
    expect Exec.calls.is_empty()
    expect not main_host().edit_disk(disk => disk.is_folder("journal"))
  })
}

test "steps that aren't a whole number from 1 to 10 are a bad command line" with scenarios {
  with_show(() => {
    recall_cues(2)
    for steps in ["0", "11", "-1", "1.5", "2.0", "1e0", "two", "", "18446744073709551617"] {
      ran = run_next("{undo} --steps={steps}")
      expect ran.exit_code == 2 and ran.stderr.ends_with("(see --help)\n")
    }

    expect Exec.calls.size == 6
  })
}
