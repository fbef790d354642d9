// The command. This is the only module that touches files.
import cli
import file_changes
import file_details
import io
import parallel
import system
import ./changes { Change }
import ./codec
import ./decoding
import ./listing
import ./packing
import ./picture { Icon }
import ./png
import ./release { Release }
import ./repeats
import ./resource { Resource }
import ./stale

// Packs all the sizes and themes of a set of icons into one small file, and loses nothing.
type Command =
  | pack(folder: cli.File, resource: cli.File, Effort)  // pack the PNG files in and below FOLDER
  | unpack(resource: cli.File, folder: cli.File, Tidying)  // write all the icons into FOLDER
  | get(resource: cli.File, name: Text, out: cli.File)  // write one icon to the PNG file OUT
  | list(resource: cli.File)  // show what each icon costs, and its parent
  | diff(old: cli.File, new: cli.File, patch: cli.File)  // write the patch from OLD to NEW
  | apply(old: cli.File, patch: cli.File, out: cli.File)  // write the patched resource to OUT

data Effort {
  links: Size = 8,  // try predicting each picture from N others
}

data Tidying {
  prune: Bool,  // then remove the PNG files in and below FOLDER that aren't in RESOURCE
}

Command is cli.Cli
Effort is cli.Cli { links as "--links N" }
Tidying is cli.Cli

// An input isn't what it should be.
data BadInput { message: Text }

data WouldOverwrite { name: Text }
data WouldRemove { name: Text }

// A file is written in only two ways, and removed in only one. Each has claims below.
claim never uses files except [files.read, save, unpack, prune]
claim never uses save except [pack, get, diff, apply]
claim never uses prune except [run]

fn main() -> u8 {
  command = cli.read<Command>("ladder") catch e { return cli.report(e) }
  run(command) catch failure {
    return match failure {
      BadInput(bad) => report(1, bad.message)
      decoding.Damaged(icon) => report(1, icon.message())
      WouldOverwrite(input) => report(2, "{input.name} is an input, so it can't be written to")
      WouldRemove(input) => report(2, "{input.name} is an input, so it can't be removed")
      io.Error(e) => report(2, e.unquoted())
    }
  }

  0
}

fn report(exit_code: u8, message: Str) -> u8 {
  io.report(exit_code, "ladder: {system.unquoted_line(message)}")
}

fn run(command: Command) {
  // Nothing is removed without --prune, or until the same icons have been unpacked to that folder.
  claim before prune(file, folder, icons) {
    command is :unpack(given_file, given_folder, tidying)
      and tidying.prune
      and file == given_file
      and folder == given_folder
      and last unpack(file, folder) returned written
      and icons == written
  }

  match command {
    :pack(folder, out, effort) => pack(folder, out, effort.links)
    :unpack(file, folder, tidying) => {
      icons = unpack(file, folder)
      if tidying.prune { prune(file, folder, icons) }
    }
    :get(file, name, out) => get(file, name, out)
    :list(file) => io.with_stdout(add => add(listing.text(open(file))))
    :diff(from, to, out) => diff(from, to, out)
    :apply(from, patch, out) => apply(from, patch, out)
  }
}

fn pack(folder: cli.File, out: cli.File, link_count: Size) {
  // What's saved unpacks to the pictures in the files that were read, under those files' names.
  claim before save(_, contents) {
    any read_png_files returned files {
      resource.read(contents) returns made and decoding.stands_for(made, icons_in(files))
    }
  }

  // It's the file that the rules about cost are claimed of.
  claim before save(_, contents) {
    any packing.pack(_, count) returned made { count == link_count and contents == made.file }
  }

  claim before save(to, _) { to == out }
  claim if succeeds { save returned _ }

  is_quiet = streams_taken_by(out).stderr
  files = read_png_files(folder.path(), out.path(), is_quiet)
  if files.is_empty() {
    fail BadInput { message: "{folder.text()} has no PNG files" }
  }

  icons = icons_in(files)
  packed = packing.pack(icons, link_count)
  save(out, packed.file)
  if is_quiet { return }
  png_size = files.sum(((_, contents)) => Int(contents.size))
  io.print_error(
    "{icons.size.with_noun("picture", "pictures")}: {png_size.with_commas()} bytes as PNG, "
      + "{(packed.file.size + packed.saved).with_commas()} each alone, "
      + "{packed.file.size.with_commas()} packed"
  )
}

// Returns each file's name and contents, in order of name.
fn read_png_files(folder: Path, out: Path, is_quiet: Bool) -> List<(Text, List<u8>)> {
  output = io.stat(out)
  var files = List<(Text, List<u8>)>()
  for entry in io.walk(folder, _ => true) {
    if entry.stat.kind is :folder { continue }
    found = if resource.is_png_name(entry.name) { io.stat(entry.path) } else { none }
    if found is not some(stat) or stat.kind is not :file {
      if not is_quiet {
        Log.line("ladder: skipped {system.unquoted_line(entry.name)}, which isn't a PNG file")
      }

      continue
    }

    if output is some(other) and other.is_same_file(stat) {
      fail WouldOverwrite { name: entry.name }
    }

    if entry.name.size > resource.max_name_size { fail io.error(entry.path, :invalid) }
    files.push((entry.name, io.read(entry.path)))
  }

  files.sort_by(((name, _)) => name[..])
  files
}

fn icons_in(files: [(Text, List<u8>)]) -> List<Icon> {
  claim if succeeds {
    result.size == files.size and every at, (name, contents) in files {
      result[at].name == name and result[at].picture == png.decode(contents)
    }
  }

  // Files with the same bytes are decoded once.
  alike = repeats.group(files.map(((_, contents)) => contents[..]))
  pictures = parallel.map(alike.firsts, first => {
    (name, contents) = files[first]
    png.decode(contents) catch e { fail BadInput { message: "{name}: {e.message}" } }
  })

  parallel.filled_by(files.size, at => Icon {
    name: files[at].0,
    picture: pictures[alike.group_of[at]],
  })
}

// Returns the icons that it wrote.
fn unpack(file: cli.File, folder: cli.File) -> List<Icon> {
  // Nothing is written until every icon has been decoded and checked.
  claim before io.Folder.open_or_create(_) { decoding.unpack returned _ }
  claim before decoding.unpack(stored) { last open(file) returned opened and stored == opened }

  // Every write goes through the folder that was named, and a Folder's calls can't leave it.
  claim before io.Folder.open_or_create(path) { path == folder.path() }
  claim never uses files except [
    open,
    io.stat,
    io.Folder.open_or_create,
    io.Folder.stat,
    io.Folder.make_folders,
    save_icon,
    io.Folder.sync_tree,
  ]

  // Whoever made the resource, only a file whose name ends in .png is created or replaced.
  claim before save_icon(_, name, _, _) { name.lower_ascii().ends_with(".png") }

  // Each icon in turn is saved under its own name, and none is left out.
  claim before save_icon(_, name, saved, _) {
    any decoding.unpack returned all {
      all.get(save_icon.calls.size) is some(next)
        and name == next.name
        and saved == png.encode(next.picture)
    }
  }

  claim if succeeds {
    any decoding.unpack returned all { save_icon.calls.size == all.size and result == all }
  }

  // The folder is synced after the last of them.
  claim before save_icon(_, _, _, _) { io.Folder.sync_tree never called }
  claim if succeeds {
    save_icon never failed and io.Folder.sync_tree(_, "") returned _
  }

  // Once they're all saved, it makes sure that each has a file of its own.
  claim before save_icon(_, _, _, _) { check_kept_apart never called }
  claim if succeeds { check_kept_apart(_, result) returned _ }

  icons = decoding.unpack(open(file))
  contents = parallel.map(icons, icon => png.encode(icon.picture))
  input = io.stat(file.path())
  target = io.Folder.open_or_create(folder.path())
  for at, icon in icons {
    invariant save_icon.calls.size == at

    if icon.name.cut_last('/') is (above, some(_)) { target.make_folders(above, durable: false) }
    found = target.stat(icon.name)
    is_link = found is some(own) and own.kind is :link
    reached = if is_link { stat_behind_link(folder, icon.name) } else { found }
    if reached is some(there) and input is some(stat) and there.is_same_file(stat) {
      fail WouldOverwrite { name: file.text() }
    }

    save_icon(target, icon.name, contents[at], is_link)
  }

  target.sync_tree()
  check_kept_apart(target, icons)
  icons
}

// Looks at what a link leads to, even outside the folder. That's nothing if it's missing, if it's
// closed to this user, or if the links form a loop.
fn stat_behind_link(folder: cli.File, name: Str) -> io.Stat? {
  claim never uses files except [io.stat]

  path = folder.path().inside(name) else panic("a resource's names are plain relative paths")
  io.stat(path.any_links()) catch io.Error { reason: :denied | :invalid, .. } { none }
}

// A link is replaced in one step, as a file is, and what it led to isn't touched.
fn save_icon(target: io.Folder, name: Str, contents: [u8], is_link: Bool) {
  claim never uses files except [io.Folder.save, replace_link]
  claim before io.Folder.save(_, to, saved, _, _) { to == name and saved == contents }
  claim before replace_link(_, to, saved) { to == name and saved == contents }
  claim if succeeds { io.Folder.save returned _ or replace_link returned _ }

  if is_link {
    replace_link(target, name, contents)
  } else {
    target.save(name, contents, durable: false)
  }
}

fn replace_link(target: io.Folder, name: Str, contents: [u8]) {
  claim never uses files except [
    file_changes.with_uncommitted_file_in,
    system.OpenFile.write_at,
    file_changes.PendingFile.commit_unsynced,
  ]

  claim before file_changes.with_uncommitted_file_in(_, to, _, _) { to == name }
  claim before file_changes.PendingFile.commit_unsynced(_) {
    last system.OpenFile.write_at(_, at, written) returned _ and at == 0 and written == contents
  }

  claim if succeeds { file_changes.PendingFile.commit_unsynced returned _ }

  options = file_changes.SaveOptions { mode: 0o666, overwrite: :link }
  file_changes.with_uncommitted_file_in(target, name, options, pending => {
    pending.file.write_at(0, contents) catch e { fail target.error(name, e) }
    pending.commit_unsynced()
  })
}

// Fails if the disk has made one file of two icons, as one that ignores case does of A.png and
// a.png. Each was just saved as a new file, so no two are hard links.
fn check_kept_apart(target: io.Folder, icons: [Icon]) {
  var seen = Set<(Int, Int)>()
  for at, stat in stats_at_one_moment(target, icons) {
    if not seen.add((stat.device, stat.inode)) { fail target.error(icons[at].name, :exists) }
  }
}

// Another run may be replacing the icons, which changes their inodes and reuses the old ones. So
// this looks at them all until two looks in a row agree.
fn stats_at_one_moment(target: io.Folder, icons: [Icon]) -> List<io.Stat> {
  var earlier = List<io.Stat>()
  loop {
    stats = icons.map(icon => target.stat(icon.name) else fail target.error(icon.name, :missing))
    if stats == earlier { return stats }
    earlier = stats
  }
}

// Removes every PNG file from the folder but those icons, which were just unpacked from `file`.
fn prune(file: cli.File, folder: cli.File, icons: [Icon]) {
  // Every removal goes through the folder that was named, and a Folder's calls can't leave it.
  claim before io.Folder.open_to_edit(path) { path == folder.path() }
  claim never uses files except [
    file_details.metadata,
    io.Folder.open_to_edit,
    io.Folder.walk,
    io.Folder.stat,
    io.Folder.remove,
    io.Folder.remove_folder_if_empty,
    io.Folder.sync_tree,
  ]

  // It removes no other kind of file, and none that has an icon's name.
  claim before io.Folder.remove(_, name, _) { name.lower_ascii().ends_with(".png") }
  claim before io.Folder.remove(_, name, _) {
    every icon in icons { icon.name != name }
  }

  // No stale file that was listed is left.
  claim before names_on_disk(_, listed, wanted) {
    wanted == icons and last io.Folder.walk returned all and listed == all
  }

  claim if succeeds {
    any names_on_disk(_, listed, _) returned kept {
      every entry in listed {
        not stale.is_stale(entry, kept) or io.Folder.remove(_, entry.name, _) returned _
      }
    }
  }

  target = io.Folder.open_to_edit(folder.path())
  entries = target.walk(enter: _ => true)
  stale_files = stale.among(entries, names_on_disk(target, entries, icons))
  if stale_files.is_empty() { return }
  protect_from_removal(file, target, stale_files)
  for at, entry in stale_files {
    invariant every done in 0..at { io.Folder.remove(_, stale_files[done].name, _) returned _ }

    target.remove(entry.name, durable: false)

    // The line isn't buffered, so that a run that's cut short has still said what it removed.
    io.write_stdout(changes.text([Change { kind: :removed, name: entry.name }]))
    remove_empty_folders_above(target, entry.name)
  }

  target.sync_tree()
}

// Returns the name that each icon has among the folder's entries. It needn't be the icon's own,
// since a disk that ignores case may keep the spelling of an older file or folder.
fn names_on_disk(target: io.Folder, entries: [io.Entry], icons: [Icon]) -> Set<Text> {
  claim if succeeds {
    every icon in icons {
      if is_listed(icon.name, entries) { result.has(icon.name) }
    }
  }

  // Where the disk spells names as they're given, these are just the icons' own.
  claim if succeeds and icons.all(icon => is_listed(icon.name, entries)) {
    every name in result {
      any icon in icons { icon.name == name }
    }
  }

  listed = Set.of(entries.map(entry => entry.name))
  by_identity = Map.of(entries, entry => ((entry.stat.device, entry.stat.inode), entry.name))
  var names = Set<Text>()
  for icon in icons {
    name = if listed.has(icon.name) {
      icon.name
    } else {
      stat = target.stat(icon.name) else fail target.error(icon.name, :missing)
      by_identity.get((stat.device, stat.inode)) else fail target.error(icon.name, :changed)
    }

    if not names.add(name) { fail target.error(icon.name, :exists) }
  }

  names
}

spec fn is_listed(name: Str, entries: [io.Entry]) -> Bool {
  any entry in entries { entry.name == name }
}

// If the input was named by a link, this protects both the link and the file that it leads to.
fn protect_from_removal(input: cli.File, target: io.Folder, entries: [io.Entry]) {
  for follow in [true, false] {
    found = file_details.metadata(input.path(), follow) else continue
    for entry in entries {
      if entry.stat.device == found.device and entry.stat.inode == found.inode {
        fail WouldRemove { name: target.name_of(entry.name) }
      }
    }
  }
}

fn remove_empty_folders_above(target: io.Folder, name: Str) {
  var below = name
  while below.cut_last('/') is (above, some(_)) {
    if not target.remove_folder_if_empty(above, durable: false) { return }
    below = above
  }
}

fn get(file: cli.File, name: Str, out: cli.File) {
  // It saves the icon that was asked for, and never over the resource.
  claim before save(to, contents) {
    to == out
      and io.is_same_file(file.path(), out.path()) returned false
      and last open(file) returned stored
      and last decoding.extract(stored, name) returned some(found)
      and contents == png.encode(found)
  }

  claim if succeeds { save returned _ }

  // It decodes nothing but the icon and its ancestors.
  claim never uses codec.decode except [decoding.extract]
  claim before decoding.extract(_, wanted) { wanted == name }

  protect(file, out)
  picture = decoding.extract(open(file), name)
    else fail BadInput { message: "{file.text()} has no icon named {name}" }

  save(out, png.encode(picture))
}

fn diff(from: cli.File, to: cli.File, out: cli.File) {
  // It saves the patch from the first file to the second, and replaces neither.
  claim before release.diff(older, newer) {
    (any open_release(file) returned opened { file == from and opened == older })
      and any open_release(file) returned opened { file == to and opened == newer }
  }

  claim before save(target, contents) {
    target == out
      and io.is_same_file(from.path(), out.path()) returned false
      and io.is_same_file(to.path(), out.path()) returned false
      and last release.diff returned made
      and contents == made
  }

  claim if succeeds { save returned _ }

  // It compares the same two, and a refusal prints no lines.
  claim before changes.between(old_icons, new_icons) {
    last release.diff(older, newer) returned _
      and old_icons == older.icons
      and new_icons == newer.icons
  }

  claim before changes.text(_) { save returned _ }

  protect(from, out)
  protect(to, out)
  (old_release, new_release) = (open_release(from), open_release(to))
  contents = release.diff(old_release, new_release)
  taken = streams_taken_by(out)
  save(out, contents)
  found = changes.between(old_release.icons, new_release.icons)
  lines = changes.text(found)
  summary = "{changes.counts(found)}: the patch has {contents.size.with_commas()} bytes"
  if not taken.stdout { io.with_stdout(add => add(lines)) }
  if not taken.stderr {
    io.print_error(if taken.stdout { lines + summary } else { summary })
  }
}

fn apply(from: cli.File, patch: cli.File, out: cli.File) {
  // Whoever made the patch, what's saved unpacks.
  claim before save(_, contents) { release.unpacks(contents) }

  // It's what the patch that was read makes of the resource that was read, and replaces neither.
  claim before save(target, contents) {
    target == out
      and io.is_same_file(from.path(), out.path()) returned false
      and io.is_same_file(patch.path(), out.path()) returned false
      and any io.read(old_path, _) returned older {
        old_path == from.path() and any io.read(patch_path, _) returned given {
          patch_path == patch.path()
            and release.apply(older, given) returns made
            and contents == made
        }
      }
  }

  claim if succeeds { save returned _ }

  protect(from, out)
  protect(patch, out)
  old_file = io.read(from.path())

  // Any other fault in it is left to the patch, which then says that it's for another resource.
  _ = resource.read(old_file) catch e {
    if e is :not_a_resource | :is_a_patch | :impossible_name { fail refusal_of(from, e.message) }
  }

  patch_file = io.read(patch.path())
  new_file = release.apply(old_file, patch_file) catch e { fail refusal_of(patch, e.message) }
  save(out, new_file)
}

fn protect(input: cli.File, out: cli.File) {
  if io.is_same_file(input.path(), out.path()) { fail WouldOverwrite { name: input.text() } }
}

// Whether each standard stream is the output file too, so that printing there would spoil that.
data Streams { stdout: Bool, stderr: Bool }

// This has to come before the save, which may put another file at that name.
fn streams_taken_by(out: cli.File) -> Streams {
  Streams {
    // `save` prints for these two names, whatever the disk has there.
    stdout: out.text() is "/dev/stdout" | "/dev/fd/1" or shares_bytes(out, "/dev/stdout"),
    stderr: shares_bytes(out, "/dev/stderr"),
  }
}

// A terminal or /dev/null keeps no bytes to spoil.
fn shares_bytes(out: cli.File, stream: Path) -> Bool {
  stat = io.stat(out.path()) else return false
  stat.kind is not :char_device and io.is_same_file(out.path(), stream)
}

fn save(out: cli.File, contents: [u8]) {
  claim never uses files except [io.save_or_print]
  claim before io.save_or_print(path, _) { path == out.path() }
  claim if succeeds { io.save_or_print returned _ }

  io.save_or_print(out.path(), add => add(contents))
}

fn open(file: cli.File) -> Resource {
  claim if succeeds {
    any io.read(path, _) returned whole { path == file.path() and resource.read(whole) == result }
  }

  contents = io.read(file.path())
  resource.read(contents) catch e { fail refusal_of(file, e.message) }
}

fn open_release(file: cli.File) -> Release {
  claim if succeeds {
    any io.read(path, _) returned whole { path == file.path() and result.file == whole }
  }

  contents = io.read(file.path())
  Release.of(contents) catch failure {
    fail match failure {
      resource.Invalid(e) => refusal_of(file, e.message)
      decoding.Damaged(icon) => refusal_of(file, icon.message())
    }
  }
}

fn refusal_of(file: cli.File, reason: Str) -> BadInput {
  BadInput { message: "{file.text()}: {reason}" }
}
