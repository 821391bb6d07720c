// The folder that --data names, which one server has at a time.
import io

// The folder is this server's until its Record is dropped, or the process ends.
pub type Record { folder: Path, lock: io.Lock }

pub type InUse { folder: Text }

pub InUse is Shown {
  fn text(self) -> LogLine { "another server is using {@folder}" }
}

pub fn open(folder: Path) -> Record {
  io.make_folders(folder)
  lock = io.lock("{folder}/", 0s) catch io.Error { reason: :busy, .. } {
    fail InUse { folder: folder.display() }
  }

  Record { folder, lock }
}
