// A bridge runs under a watcher, which ends all of its processes when it or the tool ends. If the
// watcher is killed too, they're left over, and one of them may yet apply a recall. A run adopts
// and ends its own here. In case it dies as well, a recovery finds them by marks.stet.
import exec
import ./polling

// The leftovers that pass to this process. `inherited` has the children that it was started with,
// such as the tee in `2> >(tee log)`, which are none of its business.
pub type Orphans { inherited: List<Int> }

// Call this before any bridge starts. Returns none if the system can't pass orphans on.
pub fn adopt() -> Orphans? {
  :done = Exec.adopt_orphans() else return none
  Orphans { inherited: try adopted() }
}

// Kills them all, and returns false if any may still be there after `timeout`.
pub fn Orphans.end(self, timeout: Duration) -> Bool {
  polling.becomes_true(timeout, () => {
    left = (adopted() else return false).filter(pid => not @inherited.has(pid))
    for pid in left {
      :ok(child) = Exec.take_adopted(pid) else continue
      _ = take child  // Dropping a child kills and collects it.
    }

    left.is_empty()
  })
}

// This includes those that have exited, since their own children may only just have passed to us.
fn adopted() -> List<Int>? {
  :ok(running) = Exec.adopted() else return none
  :ok(exited) = Exec.unreaped() else return none
  running + exited
}
