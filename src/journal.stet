// Keeps the history in the journal's folder, which one run uses at a time. It's all in one file, so
// that a kill or a power cut leaves either the old history or the new.
import bytes
import crc
import io
import ./desk { PerDesk, Settings }
import ./history { History }
import ./marks { Marks }
import ./recall { Faults, Outcome, Purpose, Recorder }
import ./snapshot { Snapshot }

const file_name = "recalls.journal"
const checksum_size = 4

// Other runs are kept out until this is dropped, or the process dies.
pub type Journal { path: Path, folder: io.Folder, lock: io.Lock, pub readonly history: History }

pub type Unusable = in_use | damaged | absent

// A folder holds no journal until a recall's states have been saved there. Unless it `must_exist`,
// that counts as an empty history, and a missing folder is made.
pub fn open(path: Path, must_exist: Bool) -> Journal {
  // Nothing is overwritten, and the history is only read under the lock.
  claim never uses files except [
    files.read,
    io.Folder.open_or_create,
    io.Folder.open_to_edit,
    io.Folder.lock,
    io.Folder.sync,
  ]
  claim before load(_) { io.Folder.lock(shared: false) returned _ }

  folder = if must_exist {
    io.Folder.open_to_edit(path) catch io.Error { reason: :missing, .. } { fail Unusable.absent }
  } else {
    io.Folder.open_or_create(path)
  }

  lock = folder.lock(wait: 0s) catch io.Error { reason: :busy, .. } { fail Unusable.in_use }

  // The last run may have died before its save was durable. A power cut mustn't bring back a run
  // that this one reports as finished.
  folder.sync()
  saved = load(folder)
  if must_exist and saved is none { fail Unusable.absent }
  Journal { path, folder, lock, history: saved else History.new() }
}

pub Journal is Recorder {
  fn record(edit self, snapshot: Snapshot, states: PerDesk<Settings>) -> Recorder.record {
    // The states only count as saved once they've been written durably.
    claim if result is :saved {
      @history.unfinished is some(run)
        and identical(run.captured, Snapshot { owners: snapshot.owners, desks: states })
        and any io.Folder.save(_, name, contents, _, is_durable) returned _ {
          name == file_name and contents == encode(@history) and is_durable
        }
    }

    if @history.unfinished is not none { panic("no recall follows an unfinished run") }
    @history.begin(Snapshot { owners: snapshot.owners, desks: states })
    @save() catch e {
      // A save can fail after its file is in place. If it may have, `finish` takes the record back.
      saved = load(@folder) catch _ { return :failed(e.unquoted()) }
      @history = saved else History.new()
      return :failed(e.unquoted())
    }

    :saved
  }

  fn finish(edit self, purpose: Purpose, snapshot: Snapshot, outcome: Outcome) -> Recorder.finish {
    if @history.unfinished is none { return :saved }  // The run ended before it was recorded.
    @history.end(purpose, snapshot, outcome)
    @save() catch e { return :failed(e.unquoted()) }
    :saved
  }
}

// These let a later recovery find what's left of this run's bridges.
pub fn Journal.marks(self) -> Marks { marks.marks_for(@folder) }

// Returns false if something of an earlier run's bridges is still there after `timeout`.
pub fn Journal.wait_for_leftovers(self, timeout: Duration) -> Bool {
  marks.wait_for_marked(@folder, timeout)
}

// Returns why that couldn't be saved, or none if it was.
pub fn Journal.note_recovery(edit self, faults: Faults) -> Text? {
  require @history.unfinished is not none

  @history.note_reverts(faults)
  @save() catch e { return e.unquoted() }
  none
}

fn Journal.save(self) {
  @folder.save(file_name, encode(@history))

  // If the folder has been moved or replaced, the next run won't find what was saved.
  is_in_place =
    io.stat(@path) is some(named) and @folder.stat() is some(held) and held.is_same_file(named)
  if not is_in_place { fail io.error(@path, :changed) }
}

fn load(folder: io.Folder) -> History? {
  contents = folder.read(file_name) catch io.Error { reason: :missing, .. } { return none }
  decode(contents) else fail Unusable.damaged
}

// Without the checksum, a damaged digit would be sent to a desk as if it had been read there.
fn encode(history: History) -> List<u8> {
  var contents = bytes.encode(history)
  contents.put_be32(crc.crc32(0, contents))
  contents
}

fn decode(contents: [u8]) -> History? {
  body = try contents.slice(0, contents.size - checksum_size)
  if contents.be32(body.size) != crc.crc32(0, body) { return none }
  bytes.try_decode<History>(body)
}

// For a run without a journal.
pub data NoJournal {}

pub NoJournal is Recorder {
  fn record(self, _snapshot: Snapshot, _states: PerDesk<Settings>) -> Recorder.record { :saved }
  fn finish(self, _purpose: Purpose, _snapshot: Snapshot, _outcome: Outcome) -> Recorder.finish {
    :saved
  }
}
