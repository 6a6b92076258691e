// Reads and saves the files that hold levels.
import io
import ./drawing
import ./level { Level }
import ./text_file { FileError }

// A file that's being edited.
pub type LevelFile {
  path: Path,
  // What it held when it was last read or saved, or none if it was missing.
  contents: List<u8>?,
  pub readonly level: Level,
  // What the saves since then tried to write. One that reported a failure may have taken effect.
  unconfirmed: List<List<u8>> = [],
}
  claim @level.is_tidy()

pub fn read(path: Path) -> Level { parse(path, text_file.read(path)) }

// A missing file stands for `blank`, and isn't made until there's something else to save.
pub fn LevelFile.open(path: Path, blank: Level) -> LevelFile {
  proved require blank.is_tidy()

  contents = text_file.read_if_there(path)
    else return LevelFile { path, contents: none, level: blank }
  LevelFile { path, level: parse(path, contents), contents }
}

// A club may share a folder, so this refuses to replace what somebody else has saved meanwhile.
// It fails then even if the level hasn't changed, since a friend would no longer get it.
pub fn LevelFile.save(edit self, level: Level) {
  // So what it writes reads back as this level.
  proved require level.is_tidy()
  claim if succeeds { @level == level }
  claim if succeeds and level != old @level {
    @contents is some(saved) and drawing.parse(saved) == level
  }

  if level == @level and @is_intact() { return }
  contents = drawing.draw(level).into_bytes()
  proof drawing.a_level_reads_back(level)
  io.update(@path, text_file.max_bytes, wait: 1s, found => {
    is_own = found == @contents or @unconfirmed.any(tried => found == tried)
    if not is_own and found != contents {
      fail FileError { path: @path.display(), problem: :changed }
    }

    copy contents
  }) catch io.Error(e) {
    @unconfirmed.push_unique(contents)
    fail text_file.disk_error(e)
  }

  (@contents, @level, @unconfirmed) = (contents, level, [])
}

// Says whether the file still gives the level that was last read or saved. A save that reported a
// failure doesn't count, since it may not survive a power cut.
fn LevelFile.is_intact(self) -> Bool {
  found = text_file.read_if_there(@path) else return @contents is none
  level = drawing.parse(found) catch _ { return false }
  level == @level and not @unconfirmed.has(found)
}

fn parse(path: Path, contents: [u8]) -> Level {
  drawing.parse(contents) catch e {
    fail FileError { path: path.display(), problem: :bad_drawing(e) }
  }
}
