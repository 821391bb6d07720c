// The folder that --data names, which one server has at a time. Its record has one number, the
// first unreserved rotation. This run stays below that, and the next starts there, so a run may end
// at any moment.
import crc
import io
import ./carousel { Rotation }

// How far ahead each save reserves, so that most turns don't wait for the disk. A restart skips
// whatever is left.
const block_size = 100

const record_name = "next-rotation"
const max_record_size = 64

// The folder is this server's until its Record is dropped, or the process ends.
pub type Record {
  folder: io.Folder,  // It's kept open, so a save can't land in another that has taken its name.
  lock: io.Lock,
  path: Path,                               // what --data calls the folder
  real_path: Text,                          // where that led at the start
  name: Text,                               // the record's name in the folder
  pub readonly first_unreserved: Rotation,  // as it was when the folder was opened
}

pub type Unusable = in_use(folder: Text) | damaged(path: Text) | replaced(folder: Text)

pub Unusable is Shown {
  fn text(self) -> LogLine {
    match self {
      :in_use(folder) => "another server is using {folder}"
      :damaged(path) => "the record in {path} is damaged"
      :replaced(folder) => "the folder {folder} has been moved or replaced"
    }
  }
}

// Without the checksum, a damaged record could read as a lower number.
fn encode(first_unreserved: Rotation) -> Text {
  "{first_unreserved} {crc.crc32(0, "{first_unreserved}").hex(8)}\n"
}

fn decode(contents: [u8]) -> Rotation? {
  first_unreserved = try Rotation.of(try contents.cut(' ').0.parse_digits(10))
  if contents == encode(first_unreserved) { first_unreserved } else { none }
}

fn lock_folder(folder: io.Folder, path: Path) -> io.Lock {
  folder.lock(0s) catch io.Error { reason: :busy, .. } { fail Unusable.in_use(path.display()) }
}

// The record may be a link to another file in the folder, and an open Folder follows no links. So
// this gives the file's own name, which is its real path less the folder's. A link that leads
// out of the folder is refused.
fn follow_record_link(path: Path, real_path: Str) -> Text {
  io.real_path("{path}/{record_name}").trim_prefix("{real_path}/")
}

fn load(folder: io.Folder, name: Str) -> Rotation {
  decode(folder.read(name, max_record_size)) else fail Unusable.damaged(folder.name_of(name))
}

pub fn open(path: Path) -> Record {
  // It starts where the record says, which it reads once no other server can change it.
  claim before io.Folder.exists(_, _) { io.Folder.lock returned _ }
  claim if succeeds {
    (io.Folder.exists returned false and result.first_unreserved == 1)
      or any io.Folder.read(_, _, _) returned contents {
        contents == encode(result.first_unreserved)
      }
  }

  folder = io.Folder.open_or_create(path)
  lock = lock_folder(folder, path)
  real_path = io.real_path(path)

  // A link that leads nowhere exists, so it's an error and not a new folder.
  is_new = not folder.exists(record_name)
  name: Text = if is_new { record_name } else { follow_record_link(path, real_path) }
  first_unreserved: Rotation = if is_new { 1 } else { load(folder, name) }

  // This shows that the record can be written. It reserves nothing, so a server that then fails to
  // listen uses up no numbers, however often it's tried.
  folder.save(name, encode(first_unreserved))
  Record { folder, lock, path, real_path, name, first_unreserved }
}

// Fails unless the next run would open this very folder. A relative path moves with the working
// folder, so it also has to lead to the same place as it did.
fn Record.check_is_in_place(self) {
  is_same =
    io.stat(@path) is some(named) and @folder.stat() is some(opened) and named.is_same_file(opened)
  if not is_same or io.real_path(@path) != @real_path { fail Unusable.replaced(@path.display()) }
}

// Reserves this rotation and some after it, and returns the first that's still unreserved.
// Only one task may call this, since of two saves at once the lower could land last.
pub fn Record.reserve(self, rotation: Rotation) -> Rotation {
  claim if succeeds {
    rotation < result <= rotation + 1000
      and any io.Folder.save(folder, name, saved, _, durable) returned _ {
        folder == @folder and name == @name and saved == encode(result) and durable
      }
  }

  // Nothing is written by way of the folder's name, and a save only counts if the folder was still
  // in place after it.
  claim never uses files except [files.read, io.Folder.save]
  claim if succeeds {
    after io.Folder.save(_, _, _) returned _ { Record.check_is_in_place returned _ }
  }

  first_unreserved = rotation.checked_add(block_size) else panic("no shop makes 2^63 turns")

  // If the folder was deleted, this gives a better reason than the save would.
  @check_is_in_place()
  @folder.save(@name, encode(first_unreserved))
  @check_is_in_place()
  first_unreserved
}
