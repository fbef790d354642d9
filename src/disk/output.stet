// Saves a command's output file, which may be one of the standard streams, and prints beside it.
import cli
import io

pub fn save(out: cli.File, contents: [u8]) {
  claim never uses files except [io.save_or_print]
  claim before io.save_or_print(path, _) { path == out.path() }
  claim if succeeds { io.save_or_print returned _ }

  io.save_or_print(out.path(), add => add(contents))
}

// Prints a command's text, but never into a stream that's its output file, which that would spoil.
pub type Printer { is_stdout_taken: Bool, is_stderr_taken: Bool }

// This has to come before the save, which may put another file at that name.
pub fn Printer.beside(out: cli.File) -> Printer {
  Printer {
    // `save` prints for these two names, whatever the disk has there.
    is_stdout_taken: out.text() is "/dev/stdout" | "/dev/fd/1" or shares_bytes(out, "/dev/stdout"),
    is_stderr_taken: shares_bytes(out, "/dev/stderr"),
  }
}

// Prints whole lines on standard output, or as a note if that's taken.
pub fn Printer.print(self, lines: Str) {
  if not @is_stdout_taken {
    io.with_stdout(add => add(lines))
  } else if not lines.is_empty() {
    @note(lines.trim_suffix("\n"))
  }
}

// Prints the text and a newline on standard error.
pub fn Printer.note(self, text: Str) {
  if not @is_stderr_taken { io.print_error(text) }
}

// This is for a note that has to stay one line, whatever a name in it holds.
pub fn Printer.warn(self, line: LogLine) {
  if not @is_stderr_taken { Log.line(line) }
}

// A terminal or /dev/null keeps no bytes to spoil.
fn shares_bytes(out: cli.File, stream: Path) -> Bool {
  stat = io.stat(out.path()) else return false
  stat.kind is not :char_device and io.is_same_file(out.path(), stream)
}
