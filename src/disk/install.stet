// Writes a resource's icons into a folder.
import cli
import file_changes
import io
import parallel
import system
import ../decoding
import ../picture { Icon }
import ../png
import ./identity { FileId, are_one_file }
import ./inputs { WouldOverwrite, open }

// Returns the icons that it wrote.
pub fn unpack(file: cli.File, folder: cli.File) -> List<Icon> {
  // Nothing is written until every icon has been decoded and checked.
  claim before io.Folder.open_or_create(_) { decoding.unpack returned _ }
  claim before decoding.unpack(stored) { last open(file) returned opened and stored == opened }

  // Every write goes through the folder that was named, and a Folder's calls can't leave it.
  claim before io.Folder.open_or_create(path) { path == folder.path() }
  claim never uses files except [
    open,
    io.stat,
    io.Folder.open_or_create,
    io.Folder.stat,
    io.Folder.make_folders,
    save_icon,
    io.Folder.sync_tree,
  ]

  // Whoever made the resource, only a file whose name ends in .png is created or replaced.
  claim before save_icon(_, name, _, _) { name.lower_ascii().ends_with(".png") }

  // Each icon in turn is saved under its own name, and none is left out.
  claim before save_icon(_, name, saved, _) {
    any decoding.unpack returned all {
      all.get(save_icon.calls.size) is some(next)
        and name == next.name
        and saved == png.encode(next.picture)
    }
  }

  claim if succeeds {
    any decoding.unpack returned all { save_icon.calls.size == all.size and result == all }
  }

  // The folder is synced after the last of them.
  claim before save_icon(_, _, _, _) { io.Folder.sync_tree never called }
  claim if succeeds {
    save_icon never failed and io.Folder.sync_tree(_, "") returned _
  }

  // Once they're all saved, it makes sure that each has a file of its own.
  claim before save_icon(_, _, _, _) { check_kept_apart never called }
  claim if succeeds { check_kept_apart(_, result) returned _ }

  icons = decoding.unpack(open(file))
  contents = parallel.map(icons, icon => png.encode(icon.picture))
  input = io.stat(file.path())
  target = io.Folder.open_or_create(folder.path())
  for at, icon in icons {
    invariant save_icon.calls.size == at

    if icon.name.cut_last('/') is (above, some(_)) { target.make_folders(above, durable: false) }
    found = target.stat(icon.name)
    is_link = found is some(own) and own.kind is :link
    reached = if is_link { stat_behind_link(folder, icon.name) } else { found }
    if are_one_file(reached, input) { fail WouldOverwrite { name: file.text() } }

    save_icon(target, icon.name, contents[at], is_link)
  }

  target.sync_tree()
  check_kept_apart(target, icons)
  icons
}

// Looks at what a link leads to, even outside the folder. That's nothing if it's missing, if it's
// closed to this user, or if the links form a loop.
fn stat_behind_link(folder: cli.File, name: Str) -> io.Stat? {
  claim never uses files except [io.stat]

  path = folder.path().inside(name) else panic("a resource's names are plain relative paths")
  io.stat(path.any_links()) catch io.Error { reason: :denied | :invalid, .. } { none }
}

// A link is replaced in one step, as a file is, and what it led to isn't touched.
fn save_icon(target: io.Folder, name: Str, contents: [u8], is_link: Bool) {
  claim never uses files except [io.Folder.save, replace_link]
  claim before io.Folder.save(_, to, saved, _, _) { to == name and saved == contents }
  claim before replace_link(_, to, saved) { to == name and saved == contents }
  claim if succeeds { io.Folder.save returned _ or replace_link returned _ }

  if is_link {
    replace_link(target, name, contents)
  } else {
    target.save(name, contents, durable: false)
  }
}

fn replace_link(target: io.Folder, name: Str, contents: [u8]) {
  claim never uses files except [
    file_changes.with_uncommitted_file_in,
    system.OpenFile.write_at,
    file_changes.PendingFile.commit_unsynced,
  ]

  claim before file_changes.with_uncommitted_file_in(_, to, _, _) { to == name }
  claim before file_changes.PendingFile.commit_unsynced(_) {
    last system.OpenFile.write_at(_, at, written) returned _ and at == 0 and written == contents
  }

  claim if succeeds { file_changes.PendingFile.commit_unsynced returned _ }

  options = file_changes.SaveOptions { mode: 0o666, overwrite: :link }
  file_changes.with_uncommitted_file_in(target, name, options, pending => {
    pending.file.write_at(0, contents) catch e { fail target.error(name, e) }
    pending.commit_unsynced()
  })
}

// Fails if the disk has made one file of two icons, as one that ignores case does of A.png and
// a.png. Each was just saved as a new file, so no two are hard links.
fn check_kept_apart(target: io.Folder, icons: [Icon]) {
  var seen = Set<FileId>()
  for at, stat in stats_at_one_moment(target, icons) {
    if not seen.add(FileId.of(stat)) { fail target.error(icons[at].name, :exists) }
  }
}

// Another run may be replacing the icons, which changes their inodes and reuses the old ones. So
// this looks at them all until two looks in a row agree.
fn stats_at_one_moment(target: io.Folder, icons: [Icon]) -> List<io.Stat> {
  var earlier = List<io.Stat>()
  loop {
    stats = icons.map(icon => target.stat(icon.name) else fail target.error(icon.name, :missing))
    if stats == earlier { return stats }
    earlier = stats
  }
}
