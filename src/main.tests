// These tests run the real main on a simulated machine.
import exec
import server/scenarios { CommandResult, run_command, write_file }
import ./samples { show }

const arguments = "show.json --foh bridge --monitor bridge --broadcast bridge"

fn with_show(story: fn()) {
  scenarios.run(main, autostart: false, files: [("show.json", show)], story)
}

test "a bad command line or snapshot starts no bridge" with scenarios {
  with_show(() => {
    expect run_command("show.json --foh bridge").exit_code == 2
    expect run_command("{arguments} --timeout 0s").exit_code == 2
    expect run_command(arguments.replace("show", "x"))
      == CommandResult { exit_code: 2, stderr: "recall: \"x.json\": no such file or folder\n" }

    write_file("show.json", show.replace(`, "kick": 12`, ""))
    expect run_command(arguments) == CommandResult {
      exit_code: 2,
      stderr: "recall: invalid snapshot: monitor owns \"kick\", but has no gain for it\n",
    }

    expect Exec.calls.is_empty()
  })
}
