// What any file that children share needs: a limit on its size, and errors that name it.
import io
import system
import ./drawing

// The largest drawing has under 600 bytes, so this leaves plenty for indents and blank lines. A
// scorebook has the same limit.
pub const max_bytes = 1 << 20

// A LogLine drops the end of any longer text that it quotes.
const max_quoted_bytes = 1000

pub data FileError { path: Text, problem: Problem }

pub type Problem =
  | disk(system.FsError)
  | bad_drawing(drawing.ParseError)
  | changed
  | not_a_book
  | full_book

pub fn FileError.reason(self) -> LogLine {
  match @problem {
    :disk(reason) => "{reason}"
    :bad_drawing(e) => "line {e.line_number}: {e.problem.message}"
    :changed => "somebody else has changed it"
    :not_a_book => "it isn't a scorebook"
    :full_book => "the book is too full"
  }
}

// It has the whole path, however long that is.
pub fn FileError.message(self) -> LogLine {
  match @problem {
    _ if @path.size > max_quoted_bytes => "{system.unquoted_line(@path)}: {@reason()}"
    :disk(_) | :not_a_book | :full_book => "{@path}: {@reason()}"
    :bad_drawing(_) => "{@path}, {@reason()}"
    :changed => "somebody else has changed {@path}"
  }
}

pub fn disk_error(e: io.Error) -> FileError { FileError { path: e.path, problem: :disk(e.reason) } }

// For a file that's only read once, which may be a pipe.
pub fn read(path: Path) -> List<u8> {
  io.read(path, max_bytes) catch e { fail disk_error(e) }
}

// For a file that may be saved to.
pub fn read_if_there(path: Path) -> List<u8>? {
  {
    // A pipe can't be saved to, and reading it again would wait forever.
    if io.stat(path) is some(stat) and stat.kind is not :file | :folder {
      fail io.error(path, :not_file)
    }

    io.read(path, max_bytes)
  } catch e {
    if e.reason is not :missing { fail disk_error(e) }
    return none
  }
}
