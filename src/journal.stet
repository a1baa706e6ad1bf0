// The journal's folder, which one run uses at a time.
import io

// Other runs are kept out until this is dropped, or the process dies.
pub type Journal { folder: io.Folder, lock: io.Lock }

pub type InUse {}

// Makes the folder if it's missing.
pub fn open(path: Path) -> Journal {
  folder = io.Folder.open_or_create(path)
  lock = folder.lock(wait: 0s) catch io.Error { reason: :busy, .. } { fail InUse {} }
  Journal { folder, lock }
}
