// Starts the process of a desk's bridge.
import exec
import ./desk { Desk, PerDesk }
import ./marks { Marks }

pub data Launcher { commands: PerDesk<Command>, marks: Marks }

pub fn Launcher.start(self, desk: Desk) -> exec.StartResult {
  var options = exec.Start {
    input: :pipe,
    output: :pipe,
    error: :inherit,
    // Whatever it started dies with it, and it doesn't get the terminal's Ctrl-C.
    group: :tree(0s),
    input_permit: exec.any_input(),
  }

  @marks.put_on(edit options)
  exec.start(@commands.at(desk), options)
}
