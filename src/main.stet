// The command line, and the steps of each command. Only the modules in disk/ touch files.
import cli
import io
import system
import ./changes
import ./codec
import ./decoding
import ./disk/inputs { BadInput, WouldOverwrite, open, open_release, protect, refusal_of }
import ./disk/install { unpack }
import ./disk/output { Printer, save }
import ./disk/png_files { icons_in, read_png_files }
import ./disk/prune { WouldRemove, prune }
import ./listing
import ./packing
import ./png
import ./release
import ./resource

// Packs all the sizes and themes of a set of icons into one small file, and loses nothing.
type Command =
  | pack(folder: cli.File, resource: cli.File, Effort)  // pack the PNG files in and below FOLDER
  | unpack(resource: cli.File, folder: cli.File, Tidying)  // write all the icons into FOLDER
  | get(resource: cli.File, name: Text, out: cli.File)  // write one icon to the PNG file OUT
  | list(resource: cli.File)  // show what each icon costs, and its parent
  | diff(old: cli.File, new: cli.File, patch: cli.File)  // write the patch from OLD to NEW
  | apply(old: cli.File, patch: cli.File, out: cli.File)  // write the patched resource to OUT

data Effort {
  links: Size = 8,  // try predicting each picture from N others
}

data Tidying {
  prune: Bool,  // then remove the PNG files in and below FOLDER that aren't in RESOURCE
}

Command is cli.Cli
Effort is cli.Cli { links as "--links N" }
Tidying is cli.Cli

// A file is written in only two ways, and removed in only one. Each has claims of its own.
claim never uses files except [files.read, save, unpack, prune]
claim never uses save except [pack, get, diff, apply]
claim never uses prune except [run]

fn main() -> u8 {
  command = cli.read<Command>("ladder") catch e { return cli.report(e) }
  run(command) catch failure {
    return match failure {
      BadInput(bad) => report(1, bad.message)
      decoding.Damaged(icon) => report(1, icon.message())
      WouldOverwrite(input) => report(2, "{input.name} is an input, so it can't be written to")
      WouldRemove(input) => report(2, "{input.name} is an input, so it can't be removed")
      io.Error(e) => report(2, e.unquoted())
    }
  }

  0
}

fn report(exit_code: u8, message: Str) -> u8 {
  io.report(exit_code, "ladder: {system.unquoted_line(message)}")
}

fn run(command: Command) {
  // Nothing is removed without --prune, or until the same icons have been unpacked to that folder.
  claim before prune(file, folder, icons) {
    command is :unpack(given_file, given_folder, tidying)
      and tidying.prune
      and file == given_file
      and folder == given_folder
      and last unpack(file, folder) returned written
      and icons == written
  }

  match command {
    :pack(folder, out, effort) => pack(folder, out, effort.links)
    :unpack(file, folder, tidying) => {
      icons = unpack(file, folder)
      if tidying.prune { prune(file, folder, icons) }
    }
    :get(file, name, out) => get(file, name, out)
    :list(file) => io.with_stdout(add => add(listing.text(open(file))))
    :diff(from, to, out) => diff(from, to, out)
    :apply(from, patch, out) => apply(from, patch, out)
  }
}

fn pack(folder: cli.File, out: cli.File, link_count: Size) {
  // What's saved unpacks to the pictures in the files that were read, under those files' names.
  claim before save(_, contents) {
    any read_png_files returned files {
      resource.read(contents) returns made and decoding.stands_for(made, icons_in(files))
    }
  }

  // It's the file that the rules about cost are claimed of.
  claim before save(_, contents) {
    any packing.pack(_, count) returned made { count == link_count and contents == made.file }
  }

  claim before save(to, _) { to == out }
  claim if succeeds { save returned _ }

  printer = Printer.beside(out)
  files = read_png_files(folder.path(), out.path(), printer)
  if files.is_empty() {
    fail BadInput { message: "{folder.text()} has no PNG files" }
  }

  icons = icons_in(files)
  packed = packing.pack(icons, link_count)
  save(out, packed.file)
  png_size = files.sum(((_, contents)) => Int(contents.size))
  printer.note(
    "{icons.size.with_noun("picture", "pictures")}: {png_size.with_commas()} bytes as PNG, "
      + "{(packed.file.size + packed.saved).with_commas()} each alone, "
      + "{packed.file.size.with_commas()} packed"
  )
}

fn get(file: cli.File, name: Str, out: cli.File) {
  // It saves the icon that was asked for, and never over the resource.
  claim before save(to, contents) {
    to == out
      and io.is_same_file(file.path(), out.path()) returned false
      and last open(file) returned stored
      and last decoding.extract(stored, name) returned some(found)
      and contents == png.encode(found)
  }

  claim if succeeds { save returned _ }

  // It decodes nothing but the icon and its ancestors.
  claim never uses codec.decode except [decoding.extract]
  claim before decoding.extract(_, wanted) { wanted == name }

  protect(file, out)
  picture = decoding.extract(open(file), name)
    else fail BadInput { message: "{file.text()} has no icon named {name}" }

  save(out, png.encode(picture))
}

fn diff(from: cli.File, to: cli.File, out: cli.File) {
  // It saves the patch from the first file to the second, and replaces neither.
  claim before release.diff(older, newer) {
    (any open_release(file) returned opened { file == from and opened == older })
      and any open_release(file) returned opened { file == to and opened == newer }
  }

  claim before save(target, contents) {
    target == out
      and io.is_same_file(from.path(), out.path()) returned false
      and io.is_same_file(to.path(), out.path()) returned false
      and last release.diff returned made
      and contents == made
  }

  claim if succeeds { save returned _ }

  // It compares the same two, and a refusal prints no lines.
  claim before changes.between(old_icons, new_icons) {
    last release.diff(older, newer) returned _
      and old_icons == older.icons
      and new_icons == newer.icons
  }

  claim before changes.text(_) { save returned _ }

  protect(from, out)
  protect(to, out)
  (old_release, new_release) = (open_release(from), open_release(to))
  contents = release.diff(old_release, new_release)
  printer = Printer.beside(out)
  save(out, contents)
  found = changes.between(old_release.icons, new_release.icons)
  printer.print(changes.text(found))
  printer.note("{changes.counts(found)}: the patch has {contents.size.with_commas()} bytes")
}

fn apply(from: cli.File, patch: cli.File, out: cli.File) {
  // Whoever made the patch, what's saved unpacks.
  claim before save(_, contents) { release.unpacks(contents) }

  // It's what the patch that was read makes of the resource that was read, and replaces neither.
  claim before save(target, contents) {
    target == out
      and io.is_same_file(from.path(), out.path()) returned false
      and io.is_same_file(patch.path(), out.path()) returned false
      and any io.read(old_path, _) returned older {
        old_path == from.path() and any io.read(patch_path, _) returned given {
          patch_path == patch.path()
            and release.apply(older, given) returns made
            and contents == made
        }
      }
  }

  claim if succeeds { save returned _ }

  protect(from, out)
  protect(patch, out)
  old_file = inputs.read_unpatched(from)
  patch_file = inputs.read(patch)
  new_file = release.apply(old_file, patch_file) catch e { fail refusal_of(patch, e.message) }
  save(out, new_file)
}
