// Reads the file that holds a scorebook.
import io
import ./book { Book }
import ./text_file { FileError }

pub fn read(path: Path) -> Book {
  parse(path, io.read(path, text_file.max_bytes) catch e { fail text_file.disk_error(e) })
}

fn parse(path: Path, contents: [u8]) -> Book {
  book.parse(contents) else fail FileError { path: path.display(), problem: :not_a_book }
}
