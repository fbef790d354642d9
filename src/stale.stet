// Picks the files that `unpack --prune` removes from a folder.
import io
import ./resource

// Returns the PNG files whose names aren't among those to keep, in order of name.
pub fn among(entries: [io.Entry], kept: Set<Text>) -> List<io.Entry> {
  claim every entry in result { entries.has(entry) and is_stale(entry, kept) }
  claim every entry in entries {
    if is_stale(entry, kept) { result.has(entry) }
  }

  claim every at in 1..result.size { result[at - 1].name <= result[at].name }

  entries
    .filter(entry => is_png_file(entry) and not kept.has(entry.name))
    .sorted_by(entry => entry.name[..])
}

pub spec fn is_stale(entry: io.Entry, kept: Set<Text>) -> Bool {
  entry.stat.kind is :file | :link
    and entry.name.lower_ascii().ends_with(".png")
    and not kept.has(entry.name)
}

fn is_png_file(entry: io.Entry) -> Bool {
  entry.stat.kind is :file | :link and resource.is_png_name(entry.name)
}
