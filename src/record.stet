// The folder that --data names, which one server has at a time. Its record says where the next run
// starts, and this run only uses the rotations below that. So a run may end at any moment.
import crc
import io
import ./carousel { Rotation }

// How far ahead each save reserves, so that most turns don't wait for the disk. A restart skips
// whatever is left.
const block_size = 100

const max_record_size = 64

// The folder is this server's until its Record is dropped, or the process ends.
pub type Record {
  path: Path,
  lock: io.Lock,
  pub readonly first: Rotation,  // where this run starts
}

pub type Unusable = in_use(folder: Text) | damaged(path: Text)

pub Unusable is Shown {
  fn text(self) -> LogLine {
    match self {
      :in_use(folder) => "another server is using {folder}"
      :damaged(path) => "the record in {path} is damaged"
    }
  }
}

// Without the checksum, a damaged record could read as a lower number.
fn encode(next_run: Rotation) -> Text { "{next_run} {crc.crc32(0, "{next_run}").hex(8)}\n" }

fn decode(contents: [u8]) -> Rotation? {
  next_run = try Rotation.of(try contents.cut(' ').0.parse_digits(10))
  if contents == encode(next_run) { next_run } else { none }
}

pub fn open(folder: Path) -> Record {
  // It starts where the record says, which it reads once no other server can change it.
  claim before io.exists(_) { io.lock returned _ }
  claim if succeeds {
    (io.exists returned false and result.first == 1)
      or any io.read(_, _) returned contents { contents == encode(result.first) }
  }

  io.make_folders(folder)
  lock = io.lock("{folder}/", 0s) catch io.Error { reason: :busy, .. } {
    fail Unusable.in_use(folder.display())
  }

  // A link that leads nowhere exists, so it's an error and not a new folder.
  path: Path = "{folder}/next-rotation"
  first = if io.exists(path) {
    decode(io.read(path, max_record_size)) else fail Unusable.damaged(path.display())
  } else {
    1
  }

  // This shows that the record can be written. It reserves nothing, so a server that then fails to
  // listen uses up no numbers, however often it's tried.
  io.save(path, encode(first))
  Record { path, lock, first }
}

// Reserves this rotation and some after it, and returns the first that's left for the next run.
// Only one task may call this, since of two saves at once the lower could land last.
pub fn Record.reserve(self, rotation: Rotation) -> Rotation {
  claim if succeeds {
    rotation < result <= rotation + 1000 and any io.save(path, saved, durable) returned _ {
      path == @path and saved == encode(result) and durable
    }
  }

  next_run = rotation.checked_add(block_size) else panic("no shop makes 2^63 turns")
  io.save(@path, encode(next_run))
  next_run
}
