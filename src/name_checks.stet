// The checks of a resource's names, in the order that they're made. That order decides which fault
// is reported when there are several.
part of resource

// Linux opens no path of more bytes than this.
pub const max_name_size = 4096

// This sees all the names before any other check does. It's the only fault of a name that `apply`
// reports in its old resource, so an earlier name's fault mustn't hide it.
fn check_names_are_possible(entries: [Entry]) fails Invalid {
  if not entries.all(entry => is_possible_name(entry.name)) { fail Invalid.impossible_name }
}

// `read` calls this for each entry in turn.
fn check_name(entries: [Entry], at: Size) fails Invalid {
  name = entries[at].name
  if not is_png_name(name) { fail Invalid.not_png_name }
  if name.size > max_name_size { fail Invalid.bad_index }
  if not is_safe_name(name) { fail Invalid.unsafe_name }
  if at > 0 and entries[at - 1].name >= name { fail Invalid.bad_index }
}

// No disk can hold both a.png and a.png/b.png. `read` accepts them, since `list` and `get` still
// work, and `unpack` gets the disk's own refusal. But a patch has to give a resource that unpacks,
// so `diff` and `apply` make this check too.
pub fn Resource.check_folders(self) fails Invalid {
  for entry in @entries {
    folder = entry.name + "/"
    next = @entries.get(@entries.partition_point(other => other.name < folder)) else continue
    if next.name.starts_with(folder) { fail Invalid.name_is_folder }
  }
}

// Private-use characters stand for a name's bytes that aren't UTF-8, so those that stand for valid
// UTF-8 are no file's. `encode_file_name` isn't enough, since it lets U+FFFD be spelled in two
// ways.
fn is_possible_name(name: Str) -> Bool {
  system.decode_file_name(system.raw_name_bytes(name)) == name
}

pub fn is_png_name(name: Str) -> Bool { name.lower_ascii().ends_with(".png") }

fn is_safe_name(name: Str) -> Bool {
  name.split('/').all(part => part != "" and part != "." and part != "..")
}
