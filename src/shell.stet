// Writes file names for a command that will be copied from the screen into a POSIX shell.
import shlex
import system

// `name` is as the command line gave it.
pub fn file_argument(name: Str) -> Text {
  // Otherwise it would be taken for an option.
  path: Text = if name.starts_with("-") { "./{name}" } else { name }
  characters = path.char_list()
  if characters.all(survives_copying) { return shlex.quote(path) }

  characters.map(c => if survives_copying(c) { shlex.quote("{c}") } else { by_number(c) }).join("")
}

// A control character doesn't, and nor does what stands for a byte that isn't UTF-8. A line break
// does, and has to stay as it is, since a shell would drop it from what printf prints.
fn survives_copying(c: Char) -> Bool {
  c == '\n' or (not c.is_unsafe_to_print() and system.raw_name_bytes("{c}") == "{c}".bytes)
}

fn by_number(c: Char) -> Text {
  escapes = system.raw_name_bytes("{c}").map(byte => "\\{Int(byte).to_radix(8, 3)}")
  "\"$(printf '{escapes.join("")}')\""
}

expect file_argument("club/book.txt") == "club/book.txt"
expect file_argument("our club") == "'our club'"
expect file_argument("-club") == "./-club"
expect file_argument("a\tb") == `a"$(printf '\011')"b`
expect file_argument(system.decode_file_name(['a', 0xe9])) == `a"$(printf '\351')"`
