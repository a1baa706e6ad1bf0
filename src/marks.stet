// Lets a recovery find the leftovers of a run that was killed, and so couldn't end its own. A
// journal's bridges get two marks that their processes inherit, and a recovery looks for both.
import crc
import exec
import io
import net
import unix
import ./polling

const lock_name = "bridges.lock"

// A shell script's own redirections stop at 9.
const lock_descriptor = 10

// Either mark can be missing or get lost, so each stands in for the other:
// - A share in a lock, which Python's subprocess, for one, doesn't pass on.
// - A limit on the size of files, too large ever to be met, whose number stands for the journal.
pub type Marks { lock: net.Conn? = none, size_limit: Int? = none }

pub fn no_marks() -> Marks { Marks {} }

// This doesn't fail, since a full or read-only disk mustn't stop a recovery.
pub fn marks_for(folder: io.Folder) -> Marks {
  has_no_limit = Process.resource_limit(:file_size) is :ok(soft, _) and soft == unix.unlimited
  Marks {
    lock: share_lock(folder),
    size_limit: if has_no_limit { size_limit_for(folder) } else { none },
  }
}

pub fn Marks.put_on(self, edit options: exec.Start) {
  if @lock is some(lock) {
    options.extra_fds = [lock.id()]
    options.first_extra_fd = lock_descriptor
  }

  if @size_limit is some(soft) {
    options.limits = [exec.ResourceLimit { resource: :file_size, soft, hard: unix.unlimited }]
  }
}

// Returns false if a process still has one of this folder's marks after `timeout`.
pub fn wait_for_marked(folder: io.Folder, timeout: Duration) -> Bool {
  polling.becomes_true(timeout, () => not is_lock_held(folder) and not is_size_limit_held(folder))
}

fn share_lock(folder: io.Folder) -> net.Conn? {
  file = folder.open_to_write(lock_name, durable: false) catch _ { return none }
  file.lock(wait: 0s, shared: true) catch _ { return none }
  :ok(lock) = Exec.from_file(file.handle, 0) else return none
  lock
}

fn is_lock_held(folder: io.Folder) -> Bool {
  file = folder.open_to_write(lock_name, create: false, durable: false) catch _ { return false }
  file.lock(wait: 0s) catch e { return e.reason is :busy }
  false
}

fn size_limit_for(folder: io.Folder) -> Int? {
  stat = try (folder.stat() catch _ { return none })
  (1 << 61) + Int(crc.crc32(0, "{stat.device} {stat.inode}"))
}

fn is_size_limit_held(folder: io.Folder) -> Bool {
  size_limit = size_limit_for(folder) else return false
  names = io.list_names("/proc") catch _ { return false }
  names.any(name => name.to_int() is some(pid) and is_running_with(pid, size_limit))
}

// A process that has exited is still listed, as a zombie, until its parent collects it.
fn is_running_with(pid: Int, size_limit: Int) -> Bool {
  limits = io.read("/proc/{pid}/limits") catch _ { return false }
  if not limits.contains(" {size_limit} ") { return false }
  status = io.read("/proc/{pid}/status") catch _ { return false }
  not status.contains("State:\tZ")
}
