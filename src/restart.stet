// Stet can't catch or ignore the signals below, which would suspend or end a recall halfway. But a
// signal stays blocked when a process changes its program, so the tool restarts itself through env.
// A real fault still ends it, and its bridges start with nothing blocked.
import exec
import unix

const blocking = "--block-signal=TTIN,TTOU,ABRT,TRAP,ILL,BUS,FPE,SEGV,SYS,STKFLT"

// Only returns once the signals are blocked, or if they can't be. Call it before reading any input.
pub fn with_signals_blocked() {
  if Env.get("RECALL_NO_RESTART") is not none { return }
  :ok(program) = Process.program_path() else return

  // There's no way back from env, so first see that it has this option and can run us.
  trial = exec.run(through_env(program, ["--help"]), timeout: 5s) catch _ { return }
  if trial.status is not :exited(0) { return }

  options = exec.Start {
    settings: [exec.EnvVar { name: "RECALL_NO_RESTART", value: "1" }],
    passes_inherited_fds: true,  // The snapshot may be one, as in `<(command)`.
  }

  _ = exec.replace(through_env(program, Env.args().map(word => "{word}")), options)
}

fn through_env(program: Text, arguments: List<Text>) -> Command {
  words: List<Text> = [blocking, program]
  exec.any_program("/usr/bin/env", words + arguments)
}
