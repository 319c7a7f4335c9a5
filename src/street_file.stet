// The file that a street is kept in. One run at a time can have it open.
import file_changes { Snapshot }
import file_details
import io
import ./diary { Diary }
import ./street { Street }

pub data NotAStreet {}
pub data InUse {}
pub data Changed {}

// A new file has this, less the umask. One that's replaced keeps its own.
const usual_mode = 0o666

pub type StreetFile {
  path: Path,
  lock: io.Lock,
  last_seen: List<u8>?,  // Its bytes when this run last read or wrote it, or none if it's new.
}

pub spec fn StreetFile.holds(self, latest: Diary) -> Bool {
  @last_seen is some(bytes) and diary.decode(bytes) == latest
}

// Locks the file, and returns it with the street that's in it, or none if there's no file yet.
pub fn StreetFile.open(named: Path) -> (StreetFile, Street?) {
  // Every link to a street has to lead to the same lock.
  path = file_details.resolve_link(named)

  // This leaves no lock file beside something else. Until it's locked, the street may still change.
  _ = read_diary(path)

  // Each save puts a new file at the path, so the lock can't be on the street itself.
  lock = io.lock("{path}.lock", 0s) catch io.Error { reason: :busy, .. } { fail InUse {} }
  (saved, contents) =
    read_diary(path) else return (StreetFile { path, lock, last_seen: none }, none)
  walk = Street.reopen(saved) else fail NotAStreet {}
  (StreetFile { path, lock, last_seen: contents }, walk)
}

// Returns the diary and its bytes, or none if there's no file.
fn read_diary(path: Path) -> (Diary, List<u8>)? {
  file = file_details.open_regular_file(path) catch io.Error { reason: :missing, .. } {
    return none
  }

  // Something else may be huge, so its start is looked at first.
  start = file.read_exact(0, diary.heading.size) else fail NotAStreet {}
  if start != diary.heading.bytes { fail NotAStreet {} }
  contents = file.read_all()
  (diary.decode(contents) else fail NotAStreet {}, contents)
}

// Fails unless the file is as this run left it, or has gone. The lock doesn't stop a sync or a
// copy.
fn StreetFile.check(self) -> Snapshot {
  claim never uses files except [files.read]
  claim if succeeds and result.bytes is some(found) {
    found == @last_seen and any io.File.read_all(_, _) returned got { got == found }
  }

  // Something else may be huge, or be a pipe that never ends.
  found = file_details.open_regular_file(@path).read_all(@last_seen?.size else 0) catch e {
    match e.reason {
      :missing => return Snapshot { bytes: none }
      :too_large | :is_folder | :not_file | :changed => fail Changed {}
      else => fail e
    }
  }

  if found != @last_seen { fail Changed {} }
  Snapshot { bytes: found }
}

// Fails with Changed if something else has changed the file. Otherwise it saves the diary, unless
// this run has done so already and the file is still there. Whatever stops it, the file has the old
// street or the new one.
pub fn StreetFile.check_and_save(edit self, latest: Diary, was_saved: Bool) {
  proved require if was_saved { @holds(latest) }
  claim if succeeds { StreetFile.check returned _ and @holds(latest) }

  // The diary has just been found in the file, or has just been saved there.
  claim if succeeds {
    (any StreetFile.check(_) returned seen {
      seen.bytes is some(found) and diary.decode(found) == latest
    })
      or any Snapshot.replace_if_unchanged(_, path, contents, _) returned _ {
        path == @path and diary.decode(contents) == latest and @last_seen == contents
      }
  }

  // A save replaces only what this run loaded or put there, or else takes a name that's free.
  claim never uses files except [files.read, Snapshot.replace_if_unchanged]
  claim before Snapshot.replace_if_unchanged(expected, _, _, _) {
    expected.bytes is none or expected.bytes == (old self).last_seen
  }

  seen = @check()
  if was_saved and seen.bytes is not none { return }
  contents = latest.encode()
  seen.replace_if_unchanged(@path, contents, usual_mode) catch io.Error { reason: :changed, .. } {
    fail Changed {}
  }

  @last_seen = contents
}
