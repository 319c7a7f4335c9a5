// The file that a street is kept in.
import file_details
import io
import ./diary { Diary }
import ./street { Street }

pub data NotAStreet {}

pub type StreetFile {
  path: Path,
  kept: Diary? = none,  // What this run last saved.
}

pub fn StreetFile.open(path: Path) -> StreetFile { StreetFile { path } }

// Returns none if there's no file.
fn read_diary(path: Path) -> Diary? {
  file = file_details.open_regular_file(path) catch io.Error { reason: :missing, .. } {
    return none
  }

  // Something else may be huge, so its start is looked at first.
  start = file.read_exact(0, diary.heading.size) else fail NotAStreet {}
  if start != diary.heading.bytes { fail NotAStreet {} }
  diary.decode(file.read_all()) else fail NotAStreet {}
}

// Returns none if there's no file yet.
pub fn StreetFile.load(self) -> Street? {
  Street.reopen(try read_diary(@path)) else fail NotAStreet {}
}

// Saves the diary, unless this run has done so already. Whatever stops it, the file has the old
// street or the new one.
pub fn StreetFile.keep(edit self, latest: Diary) {
  if @kept == latest { return }
  io.save(@path, latest.encode())
  @kept = latest
}
