// The file that a street is kept in. One run at a time can have it open.
import file_details
import io
import ./diary { Diary }
import ./street { Street }

pub data NotAStreet {}
pub data InUse {}

pub type StreetFile {
  path: Path,
  lock: io.Lock,
  pub readonly kept: Diary? = none,  // What this run last saved.
}

pub fn StreetFile.open(named: Path) -> StreetFile {
  // Every link to a street has to lead to the same lock.
  path = file_details.resolve_link(named)

  // This leaves no lock file beside something else. Until it's locked, the street may still change.
  _ = read_diary(path)

  // Each save puts a new file at the path, so the lock can't be on the street itself.
  lock = io.lock("{path}.lock", 0s) catch io.Error { reason: :busy, .. } { fail InUse {} }
  StreetFile { path, lock }
}

// Returns none if there's no file.
fn read_diary(path: Path) -> Diary? {
  file = file_details.open_regular_file(path) catch io.Error { reason: :missing, .. } {
    return none
  }

  // Something else may be huge, so its start is looked at first.
  start = file.read_exact(0, diary.heading.size) else fail NotAStreet {}
  if start != diary.heading.bytes { fail NotAStreet {} }
  diary.decode(file.read_all()) else fail NotAStreet {}
}

// Returns none if there's no file yet.
pub fn StreetFile.load(self) -> Street? {
  Street.reopen(try read_diary(@path)) else fail NotAStreet {}
}

// Saves the diary, unless this run has done so already. Whatever stops it, the file has the old
// street or the new one.
pub fn StreetFile.keep(edit self, latest: Diary) {
  claim if succeeds {
    @kept == latest
      and (old @kept == latest or any io.save(path, contents, is_durable) returned _ {
        is_durable and path == @path and diary.decode(contents) == latest
      })
  }

  if @kept == latest { return }
  io.save(@path, latest.encode())
  @kept = latest
}
