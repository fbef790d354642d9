// Saves a command's output file, which may be one of the standard streams.
import cli
import io

pub fn save(out: cli.File, contents: [u8]) {
  claim never uses files except [io.save_or_print]
  claim before io.save_or_print(path, _) { path == out.path() }
  claim if succeeds { io.save_or_print returned _ }

  io.save_or_print(out.path(), add => add(contents))
}

// Whether each standard stream is the output file too, so that printing there would spoil that.
pub data Streams { stdout: Bool, stderr: Bool }

// This has to come before the save, which may put another file at that name.
pub fn streams_taken_by(out: cli.File) -> Streams {
  Streams {
    // `save` prints for these two names, whatever the disk has there.
    stdout: out.text() is "/dev/stdout" | "/dev/fd/1" or shares_bytes(out, "/dev/stdout"),
    stderr: shares_bytes(out, "/dev/stderr"),
  }
}

// A terminal or /dev/null keeps no bytes to spoil.
fn shares_bytes(out: cli.File, stream: Path) -> Bool {
  stat = io.stat(out.path()) else return false
  stat.kind is not :char_device and io.is_same_file(out.path(), stream)
}
