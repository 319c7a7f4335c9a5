// The file that a street is kept in. One run at a time can have it open.
import file_changes { Snapshot }
import file_details
import io
import ./diary { Diary }
import ./street { Street }

pub data NotAStreet {}
pub data InUse {}
pub data Changed {}

// A new file has this, less the umask. One that's replaced keeps its own.
const usual_mode = 0o666

pub type StreetFile {
  path: Path,
  lock: io.Lock,
  pub readonly kept: Diary? = none,  // What this run last saved.
  contents: List<u8>? = none,  // The bytes that it saved, or before that, those that it loaded.
}
  claim if @kept is some(saved) { @contents is some(bytes) and diary.decode(bytes) == saved }

pub fn StreetFile.open(named: Path) -> StreetFile {
  // Every link to a street has to lead to the same lock.
  path = file_details.resolve_link(named)

  // This leaves no lock file beside something else. Until it's locked, the street may still change.
  _ = read_diary(path)

  // Each save puts a new file at the path, so the lock can't be on the street itself.
  lock = io.lock("{path}.lock", 0s) catch io.Error { reason: :busy, .. } { fail InUse {} }
  StreetFile { path, lock }
}

// Returns the diary and its bytes, or none if there's no file.
fn read_diary(path: Path) -> (Diary, List<u8>)? {
  file = file_details.open_regular_file(path) catch io.Error { reason: :missing, .. } {
    return none
  }

  // Something else may be huge, so its start is looked at first.
  start = file.read_exact(0, diary.heading.size) else fail NotAStreet {}
  if start != diary.heading.bytes { fail NotAStreet {} }
  contents = file.read_all()
  (diary.decode(contents) else fail NotAStreet {}, contents)
}

// Returns none if there's no file yet.
pub fn StreetFile.load(edit self) -> Street? {
  proved require @kept is none

  (saved, contents) = try read_diary(@path)
  @contents = contents
  Street.reopen(saved) else fail NotAStreet {}
}

// Fails unless the file is as this run left it, or has gone. The lock doesn't stop a sync or a
// copy.
fn StreetFile.look(self) -> Snapshot {
  claim never uses files except [files.read]
  claim if succeeds and result.bytes is some(found) {
    found == @contents and any io.File.read_all(_, _) returned got { got == found }
  }

  // Something else may be huge, or be a pipe that never ends.
  found = file_details.open_regular_file(@path).read_all(@contents?.size else 0) catch e {
    match e.reason {
      :missing => return Snapshot { bytes: none }
      :too_large | :is_folder | :not_file | :changed => fail Changed {}
      else => fail e
    }
  }

  if found != @contents { fail Changed {} }
  Snapshot { bytes: found }
}

// Saves the diary, unless this run has done so already and it's still there. Whatever stops it, the
// file has the old street or the new one.
pub fn StreetFile.keep(edit self, latest: Diary) {
  claim if succeeds { StreetFile.look returned _ and @kept == latest }

  // The diary has just been found in the file, or has just been saved there.
  claim if succeeds {
    (any StreetFile.look(_) returned seen {
      seen.bytes is some(found) and diary.decode(found) == latest
    })
      or any Snapshot.replace_if_unchanged(_, path, contents, _) returned _ {
        path == @path and diary.decode(contents) == latest and @contents == contents
      }
  }

  // A save replaces only what this run loaded or put there, or else takes a name that's free.
  claim never uses files except [files.read, Snapshot.replace_if_unchanged]
  claim before Snapshot.replace_if_unchanged(expected, _, _, _) {
    expected.bytes is none or expected.bytes == (old self).contents
  }

  seen = @look()
  if seen.bytes is not none and @kept == latest { return }
  contents = latest.encode()
  seen.replace_if_unchanged(@path, contents, usual_mode) catch io.Error { reason: :changed, .. } {
    fail Changed {}
  }

  (@kept, @contents) = (latest, contents)
}
