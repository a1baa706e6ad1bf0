// Stet can't catch or ignore the signals below, which would suspend or end a recall halfway. But a
// signal stays blocked when a process changes its program, so the tool restarts itself through env.
// A real fault still ends it, and its bridges start with nothing blocked.
import exec
import unix

const blocking = "--block-signal=TTIN,TTOU,ABRT,TRAP,ILL,BUS,FPE,SEGV,SYS,STKFLT"

// Only returns once the signals are blocked, or if they can't be. Call it before reading any input.
pub fn with_signals_blocked() {
  // The limits let env run anything, so these hold it to this same program, with its own arguments.
  claim never uses programs except [exec.run, exec.replace]
  claim before exec.run(command) { runs_this_program(command.words(), ["--help"]) }
  claim before exec.replace(command) {
    words = command.words()
    any Env.args() returned own { runs_this_program(words, own.map(word => "{word}")) }
  }

  // Env takes a path with `=` in it for a variable, and would then run the first argument instead.
  claim before exec.replace(_) {
    any exec.run(_) returned trial { trial.status is :exited(0) }
  }

  if Env.get("RECALL_NO_RESTART") is not none { return }
  :ok(program) = Process.program_path() else return

  // There's no way back from env, so first see that it has this option and can run us.
  trial = exec.run(through_env(program, ["--help"]), timeout: 5s) catch _ { return }
  if trial.status is not :exited(0) { return }

  options = exec.Start {
    settings: [exec.EnvVar { name: "RECALL_NO_RESTART", value: "1" }],
    passes_inherited_fds: true,  // The snapshot may be one, as in `<(command)`.
  }

  _ = exec.replace(through_env(program, Env.args().map(word => "{word}")), options)
}

fn through_env(program: Text, arguments: List<Text>) -> Command {
  words: List<Text> = [blocking, program]
  exec.any_program("/usr/bin/env", words + arguments)
}

// A command that was rejected has no words, and never starts.
spec fn runs_this_program(words: [Text], arguments: [Text]) -> Bool {
  option = "--block-signal=TTIN,TTOU,ABRT,TRAP,ILL,BUS,FPE,SEGV,SYS,STKFLT"
  words.is_empty()
    or any Process.program_path() returned :ok(program) {
      words == ["/usr/bin/env", option, program] + arguments
    }
}
