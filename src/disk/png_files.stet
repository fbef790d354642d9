// Reads the folder that `pack` is given.
import io
import parallel
import system
import ../picture { Icon }
import ../png
import ../repeats
import ../resource
import ./identity { are_one_file }
import ./inputs { BadInput, WouldOverwrite }
import ./output { Printer }

// Returns each file's name and contents, in order of name.
pub fn read_png_files(folder: Path, out: Path, printer: Printer) -> List<(Text, List<u8>)> {
  old_output = io.stat(out)
  var files = List<(Text, List<u8>)>()
  for entry in io.walk(folder, _ => true) {
    if entry.stat.kind is :folder { continue }
    found = if resource.is_png_name(entry.name) { io.stat(entry.path) } else { none }
    if found is not some(stat) or stat.kind is not :file {
      printer.warn("ladder: skipped {system.unquoted_line(entry.name)}, which isn't a PNG file")
      continue
    }

    if are_one_file(stat, old_output) { fail WouldOverwrite { name: entry.name } }

    if entry.name.size > resource.max_name_size { fail io.error(entry.path, :invalid) }
    files.push((entry.name, io.read(entry.path)))
  }

  files.sort_by(((name, _)) => name[..])
  files
}

pub fn icons_in(files: [(Text, List<u8>)]) -> List<Icon> {
  claim if succeeds {
    result.size == files.size and every at, (name, contents) in files {
      result[at].name == name and result[at].picture == png.decode(contents)
    }
  }

  // Files with the same bytes are decoded once.
  alike = repeats.group(files.map(((_, contents)) => contents[..]))
  pictures = parallel.map(alike.firsts, first => {
    (name, contents) = files[first]
    png.decode(contents) catch e { fail BadInput { message: "{name}: {e.message}" } }
  })

  parallel.filled_by(files.size, at => Icon {
    name: files[at].0,
    picture: pictures[alike.group_of[at]],
  })
}
