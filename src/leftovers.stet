// A bridge runs under a watcher, which ends all of its processes when it or the tool ends. If the
// watcher is killed too, they're left over, and one of them may yet apply a recall. A run adopts
// and ends its own here. In case it dies as well, a recovery finds them by marks.stet.
import exec
import unix
import ./desk { Desk }
import ./polling

pub type Leftovers {
  orphans: Orphans?,  // None if the system can't pass them to us.
  // Something of a bridge that ended may still be running.
  pub readonly in_doubt: Set<Desk> = Set(),
}

// From now on the whole process adopts every orphan below it. Call this before any bridge starts.
pub fn start_adopting() -> Leftovers { Leftovers { orphans: adopt_orphans() } }

// Kills what's left now that this desk's bridge has ended. If that fails, the desk is in doubt.
pub fn Leftovers.end_after_exit(edit self, desk: Desk, status: exec.ExitStatus, timeout: Duration) {
  is_gone = match @orphans {
    some(orphans) => orphans.end(timeout)

    // A watcher that gets SIGKILL looks like a bridge that did, but leaves its processes running.
    none => status != :killed(unix.SignalKind.kill.number)
  }

  if not is_gone { @in_doubt.add(desk) }
}

// Kills what's left at the end of a run, when no desk's answer depends on it any more.
pub fn Leftovers.end_all(self, timeout: Duration) {
  if @orphans is some(orphans) { _ = orphans.end(timeout) }
}

// The processes that pass to this one. `inherited` has the children that it was started with, such
// as the tee in `2> >(tee log)`, which are none of its business.
type Orphans { inherited: List<Int> }

fn adopt_orphans() -> Orphans? {
  :done = Exec.adopt_orphans() else return none
  Orphans { inherited: try adopted() }
}

// Kills them all, and returns false if any may still be there after `timeout`.
fn Orphans.end(self, timeout: Duration) -> Bool {
  polling.becomes_true(timeout, () => {
    left = (adopted() else return false).filter(pid => not @inherited.has(pid))
    for pid in left {
      :ok(child) = Exec.take_adopted(pid) else continue
      _ = take child  // Dropping a child kills and collects it.
    }

    left.is_empty()
  })
}

// This includes those that have exited, since their own children may only just have passed to us.
fn adopted() -> List<Int>? {
  :ok(running) = Exec.adopted() else return none
  :ok(exited) = Exec.unreaped() else return none
  running + exited
}
