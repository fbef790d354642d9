// Picks the files that `unpack --prune` removes from a folder.
import io
import ./resource

// Returns the PNG files whose names aren't among those to keep, in order of name.
pub fn among(entries: [io.Entry], kept: Set<Text>) -> List<io.Entry> {
  entries
    .filter(entry => is_png_file(entry) and not kept.has(entry.name))
    .sorted_by(entry => entry.name[..])
}

fn is_png_file(entry: io.Entry) -> Bool {
  entry.stat.kind is :file | :link and resource.is_png_name(entry.name)
}
