// Clears a folder of the icons that a release has dropped.
import cli
import io
import ../changes { Change }
import ../picture { Icon }
import ../stale
import ./identity { FileId, are_one_file }

pub data WouldRemove { name: Text }

// Removes every PNG file from the folder but those icons, which were just unpacked from `file`.
pub fn prune(file: cli.File, folder: cli.File, icons: [Icon]) {
  // Every removal goes through the folder that was named, and a Folder's calls can't leave it.
  claim before io.Folder.open_to_edit(path) { path == folder.path() }
  claim never uses files except [
    io.stat,
    io.stat_no_follow,
    io.Folder.open_to_edit,
    io.Folder.walk,
    io.Folder.stat,
    io.Folder.remove,
    io.Folder.remove_folder_if_empty,
    io.Folder.sync_tree,
  ]

  // It removes no other kind of file, and none that has an icon's name.
  claim before io.Folder.remove(_, name, _) { name.lower_ascii().ends_with(".png") }
  claim before io.Folder.remove(_, name, _) {
    every icon in icons { icon.name != name }
  }

  // No stale file that was listed is left.
  claim before names_on_disk(_, listed, wanted) {
    wanted == icons and last io.Folder.walk returned all and listed == all
  }

  claim if succeeds {
    any names_on_disk(_, listed, _) returned kept {
      every entry in listed {
        not stale.is_stale(entry, kept) or io.Folder.remove(_, entry.name, _) returned _
      }
    }
  }

  target = io.Folder.open_to_edit(folder.path())
  entries = target.walk(enter: _ => true)
  stale_files = stale.among(entries, names_on_disk(target, entries, icons))
  if stale_files.is_empty() { return }
  protect_from_removal(file, target, stale_files)
  for at, entry in stale_files {
    invariant every done in 0..at { io.Folder.remove(_, stale_files[done].name, _) returned _ }

    target.remove(entry.name, durable: false)

    // The line isn't buffered, so that a run that's cut short has still said what it removed.
    io.write_stdout(changes.text([Change { kind: :removed, name: entry.name }]))
    remove_empty_folders_above(target, entry.name)
  }

  target.sync_tree()
}

// Returns the name that each icon has among the folder's entries. It needn't be the icon's own,
// since a disk that ignores case may keep the spelling of an older file or folder.
fn names_on_disk(target: io.Folder, entries: [io.Entry], icons: [Icon]) -> Set<Text> {
  claim if succeeds {
    every icon in icons {
      if is_listed(icon.name, entries) { result.has(icon.name) }
    }
  }

  // Where the disk spells names as they're given, these are just the icons' own.
  claim if succeeds and icons.all(icon => is_listed(icon.name, entries)) {
    every name in result {
      any icon in icons { icon.name == name }
    }
  }

  listed = Set.of(entries.map(entry => entry.name))
  by_identity = Map.of(entries, entry => (FileId.of(entry.stat), entry.name))
  var names = Set<Text>()
  for icon in icons {
    name = if listed.has(icon.name) {
      icon.name
    } else {
      stat = target.stat(icon.name) else fail target.error(icon.name, :missing)
      by_identity.get(FileId.of(stat)) else fail target.error(icon.name, :changed)
    }

    // `unpack` saw that each icon has its own file. But another run may have replaced one since the
    // listing, and reused another's identity. Its real name would then be taken for a stale one.
    if not names.add(name) { fail target.error(icon.name, :exists) }
  }

  names
}

spec fn is_listed(name: Str, entries: [io.Entry]) -> Bool {
  any entry in entries { entry.name == name }
}

// If the input was named by a link, this protects both the link and the file that it leads to.
fn protect_from_removal(input: cli.File, target: io.Folder, entries: [io.Entry]) {
  file = io.stat(input.path())
  link = io.stat_no_follow(input.path()) catch io.Error { reason: :not_folder, .. } { none }
  for found in [file, link] {
    for entry in entries {
      if are_one_file(entry.stat, found) { fail WouldRemove { name: target.name_of(entry.name) } }
    }
  }
}

fn remove_empty_folders_above(target: io.Folder, name: Str) {
  var below = name
  while below.cut_last('/') is (above, some(_)) {
    if not target.remove_folder_if_empty(above, durable: false) { return }
    below = above
  }
}
