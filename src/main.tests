// These tests run the real main on a simulated machine.
import codec as text_codec
import server/scenarios {
  CommandResult, check_all_or_nothing, check_concurrent, main_host, read_file, read_file_bytes,
  run_command, start_command, write_file,
}
import sha256 { sha256 }
import ./delta { Delta }
import ./layout { Edits, Slot }
import ./patch { Contents, Patch }
import ./picture { Picture }
import ./plain_png { Recipe, formats }
import ./samples { blank, icon }

fn ladder_of_icons() -> List<Icon> {
  [
    Icon { name: "4/dark/a.png", picture: icon(4, :dark) },
    Icon { name: "4/a.png", picture: icon(4) },
    Icon { name: "8.PNG", picture: icon(8) },
  ]
}

// Runs a test's commands on a machine that has those icons in the folder "in".
fn with_icons(scene: fn()) {
  scenarios.run(main, autostart: false, () => {
    for each_icon in ladder_of_icons() {
      write_file("in/{each_icon.name}", png.encode(each_icon.picture))
    }

    scene()
  })
}

fn with_resource(scene: fn()) {
  with_icons(() => {
    expect run_command("pack in r").exit_code == 0
    scene()
  })
}

fn picture_in(path: Str) -> Picture? {
  png.decode(try read_file_bytes(path)) catch _ { none }
}

fn refusal(exit_code: Int, message: Str) -> CommandResult {
  CommandResult { exit_code, stderr: "ladder: {message}\n" }
}

test "icons come back from unpack and from get" with scenarios {
  with_resource(() => {
    expect run_command("unpack r out") == CommandResult {}
    for wanted in ladder_of_icons() {
      expect picture_in("out/{wanted.name}") == wanted.picture
      expect run_command("get r {wanted.name} one.png") == CommandResult {}
      expect picture_in("one.png") == wanted.picture
    }
  })
}

test "PNG files of every format come back" with scenarios {
  made = formats().map(format => {
    Recipe { format, width: 5, height: 5, is_interlaced: true, has_transparency: true }.make()
  })

  scenarios.run(main, autostart: false, () => {
    for at, (file, _) in made { write_file("in/{at}.png", file) }
    expect run_command("pack in r --links 1").exit_code == 0
    expect run_command("unpack r out") == CommandResult {}
    for at, (_, picture) in made { expect picture_in("out/{at}.png") == picture }
  })
}

test "list has a line for each icon" with scenarios {
  with_resource(() => {
    result = run_command("list r")
    expect result.exit_code == 0 and result.stdout.lines().size == 4
    expect ladder_of_icons().all(each_icon => result.stdout.contains(each_icon.name))
  })
}

test "pack says what it skipped, and what it saved" with scenarios {
  with_icons(() => {
    write_file("in/index.theme", "")
    result = run_command("pack in r --links 0")
    size = (read_file_bytes("r") else []).size
    png_size = ladder_of_icons().sum(each_icon => Int(png.encode(each_icon.picture).size))
    expect result.stderr
      == "ladder: skipped index.theme, which isn't a PNG file\n"
        + "3 pictures: {png_size} bytes as PNG, {size} each alone, {size} packed\n"
  })
}

test "a skipped file's name can't hide or add a message" with scenarios {
  with_icons(() => {
    write_file("none/a\u{1b}[8m\nb", "")
    expect run_command("pack none r").stderr.lines()
      == [`ladder: skipped a\x1b[8m\x0ab, which isn't a PNG file`, "ladder: none has no PNG files"]
  })
}

test "each mistake has its message and exit code" with scenarios {
  with_resource(() => {
    expect run_command("get r b.png o") == refusal(1, "r has no icon named b.png")
    expect run_command("unpack in/8.PNG o") == refusal(1, "in/8.PNG: it isn't an icon resource")
    expect run_command("unpack x o") == refusal(2, "x: no such file or folder")
    expect run_command("pack in r --links -1").exit_code == 2

    write_file("none/a.txt", "")
    expect run_command("pack none r").stderr.ends_with("ladder: none has no PNG files\n")
    write_file("in/bad.png", "text")
    expect run_command("pack in r") == refusal(1, "bad.png: it isn't a PNG file")
  })
}

test "a damaged resource writes no icons" with scenarios {
  with_resource(() => {
    var file = read_file_bytes("r") else []
    file[file.size - 4] ^= 0xff
    write_file("r", file)
    expect run_command("unpack r out") == refusal(1, "8.PNG is damaged in the resource")
    expect read_file_bytes("out/4/a.png") is none
  })
}

test "a resource is refused if any name doesn't end in .png" with scenarios {
  names = each([".git/config", "a.png"], ["a.png", "b.png/run.sh"])
  scenarios.run(main, autostart: false, () => {
    write_file("r", resource.write(names.map(name => blank(name))))
    write_file("project/.git/config", "kept")
    for command in ["unpack r project", "unpack r project --prune", "get r a.png out", "list r"] {
      expect run_command(command) == refusal(1, `r: a name in it doesn't end in ".png"`)
    }

    expect read_file("project/.git/config") == "kept"
    expect read_file_bytes("project/a.png") is none and read_file_bytes("out") is none
  })
}

test "a name may end in .png in any case of letters, and be nothing more" with scenarios {
  scenarios.run(main, autostart: false, () => {
    write_file("r", resource.write([blank(".png"), blank("A.PNG", 0), blank("b/c.Png", height: 3)]))
    expect run_command("list r").stdout.lines() == [
      "bytes   size  icon     predicted from",
      "    6  10x10  .png     -",
      "    6  10x10    A.PNG  .png",
      "    6   10x3  b/c.Png  -",
    ]
    expect run_command("unpack r out") == CommandResult {}
    expect [".png", "A.PNG", "b/c.Png"].all(name => picture_in("out/{name}") is not none)
  })
}

test "get gives an icon whose ancestors are whole, whatever else is damaged" with scenarios {
  with_icons(() => {
    expect run_command("pack in r --links 0").exit_code == 0
    var file = read_file_bytes("r") else []
    file[file.size - 4] ^= 0xff
    write_file("r", file)
    expect run_command("get r 4/a.png one.png") == CommandResult {}
    expect run_command("get r 8.PNG one.png") == refusal(1, "8.PNG is damaged in the resource")
    expect picture_in("one.png") == icon(4)
  })
}

test "unpack replaces files of the same names, and leaves others alone" with scenarios {
  with_resource(() => {
    write_file("out/4/a.png", "old")
    write_file("out/4/b.png", "other")
    expect run_command("unpack r out") == CommandResult {}
    expect picture_in("out/4/a.png") == icon(4) and read_file("out/4/b.png") == "other"
  })
}

test "unpack replaces an alias that's installed as a link" with scenarios {
  with_resource(() => {
    write_file("out/4/mail.png", "old")
    file_details.make_symlink("mail.png", "out/4/a.png")
    expect run_command("unpack r out") == CommandResult {}
    expect picture_in("out/4/a.png") == icon(4) and read_file("out/4/mail.png") == "old"
  })
}

test "no command overwrites its input" with scenarios {
  with_resource(() => {
    expect run_command("pack in in/8.PNG")
      == refusal(2, "8.PNG is an input, so it can't be written to")
    expect run_command("get r 8.PNG r") == refusal(2, "r is an input, so it can't be written to")
    write_file("out/8.PNG", read_file_bytes("r") else [])
    expect run_command("unpack out/8.PNG out")
      == refusal(2, "out/8.PNG is an input, so it can't be written to")
    expect picture_in("in/8.PNG") == icon(8)
      and read_file_bytes("out/8.PNG") == read_file_bytes("r")
  })
}

test "whatever fails, the resource is the old one or the new one" with scenarios {
  with_icons(() => {
    write_file("r", "old")
    check_all_or_nothing("pack in r --links 0")
  })
}

test "whatever fails, unpacking again finishes the job, and what it reports done lasts"
    with scenarios {
  with_resource(() => {
    write_file("out/4/a.png", "old")
    write_file("out/4/b.png", "other")
    var is_done = false
    simulate(() => { is_done = run_command("unpack r out").exit_code == 0 })
    if not is_done { expect run_command("unpack r out") == CommandResult {} }

    scenarios.power_loss()
    for wanted in ladder_of_icons() { expect picture_in("out/{wanted.name}") == wanted.picture }
    expect read_file("out/4/b.png") == "other"
  })
}

test "whatever fails, unpacking again replaces the links, and not what they led to" with scenarios {
  with_resource(() => {
    for name in ["away.png", "out/4/b.png"] { write_file(name, "other") }
    file_details.make_symlink("b.png", "out/4/a.png")
    file_details.make_symlink("../away.png", "out/8.PNG")
    var is_done = false
    simulate(() => { is_done = run_command("unpack r out").exit_code == 0 })
    if not is_done { expect run_command("unpack r out") == CommandResult {} }

    scenarios.power_loss()
    expect has_every_icon("out")
      and files_in("out") == ["4/a.png", "4/b.png", "4/dark/a.png", "8.PNG"]
    expect read_file("away.png") == "other" and read_file("out/4/b.png") == "other"
  })
}

test "a resource can be read while it's packed again" with scenarios {
  with_resource(() => check_concurrent("pack in r --links 0", "get r 4/a.png one.png"))
}

// Another program deflated these catalogs. r1 and twin differ only in their parents, and bad has a
// wrong checksum. forged.ladder has a name that no file could have, and the two after it have odd
// names that a file can.
const foreign_resources: List<(Text, Text)> = [
  (
    "r1",
    "SUNMRAFyFWABSBAAAEJQfxc/B3x1P34fPzd5NA08DD8/DzM/Mz1VHzx3P3M8dz03fz8/f0c9dHcQc3d/fx9fN0w8"
      + "P1w/fD8/Vxl/fxdPTkBybGZGekBISEBASmxmRnpASEhAQGpsZkZ6QEhgQEBabGZGekBoUEA/AAAMDSJGAQAMDSJG"
      + "AAAnel05AABvXlAvJkppKA==",
  ),
  (
    "twin",
    "SUNMRAFyFWABSBAAAEJfF1cPP0c/ID0Pd3c/Uz8wAT9/Mz19fwtVH09XTQ8/fw8ff319MDw/fH88M3t8fzUffAdv"
      + "fzx/cT88P383HHV/TUB6bH5udkBoaEBARmx+bnZAaGhAQGZsfm52QGhgQEBWbH5udkBYUEAfAgAMDSJGAAAMDSJG"
      + "AAAnel05AABvXlAvG2MAKQ==",
  ),
  (
    "r2",
    "SUNMRAFyFWABSBAAAEJfcxd/PH13PzN9c3Q3TwE3Tz89H3MxMHNVGV93f3w/HD9/DB5/fA0zf3FvPw98P381cHM/"
      + "cx8/Oz9/N39fP1xMTEB2XHFRfkBISEBATlxxUX5ASGRAQG5ccVF+QGhQQEBeXHFRfkBIYEA/AAAMDSJGAAB8JCNs"
      + "AQBvXlAvAAAnel05DhgWZg==",
  ),
  (
    "bad",
    "SUNMRAFyFWABSBAAAEJdP1c/fzN9P19PP3V+P38zf3QffyMzAz9VHx90NxdHfzwPSxY/f3x3MwMzf39/Pz99Bzd/"
      + "D1MNPAVPPH98MQ93TUB6XF5udkBISEBARlxebnZASEhAQGZcXm52QEhQQEBWXF5udkBocEAfAAAMDSJGAQAMDSJG"
      + "AAAnel05AABBQUFBSl9yIg==",
  ),
  (
    "forged.ladder",
    "SUNMRAFlFWABSBAAAEJxfnQcX30/P38fT3cHMz9xP3NvP393fD81HHxnfz8wMRcPBhwHD39/dT9dP38zV3x8THVP"
      + "Pzx/fxQ/Pz9zDQ9/TEBmXF5udkBISEBAb0lDUW9JfXVcXm52QEhIQD8AAAwNIkYAAAwNIkZoB00r",
  ),
  (
    "good.ladder",
    "SUNMRAFxFWABSBAAAEJff1d/O30PP38xPxQzPzx3PX8wPTx3DzM9F311P0d0Vx8fN14/PxxwBz83dT9/X3N8fz8/"
      + "DX84bw9fDDx8fA19T0BSakZmTE52ekBISEBAVmpGZkxOdnpASGBAQHd5Y0lMTnZ6QGhQQD8AAAwNIkYAACd6XTkA"
      + "AG9eUC9rdl99",
  ),
  (
    "private.ladder",
    "SUNMRAFjFWABSBAAAEI/AUU1HzF/Q3cfLwdfPXB/Pj8/fzN8c38/HXx3cz0fD1M/fFQ9f3c/djc/f38/Vw8PPDA8"
      + "fHczPVc/H1Z3Pz98Q0BfSUNdX0l9SV9JfUNfSX1BXE52ZkBwcEA/AAAMDSJGXS5vGA==",
  ),
]

fn with_foreign_resources(scene: fn()) {
  scenarios.run(main, autostart: false, () => {
    for (name, encoded) in foreign_resources {
      write_file(name, text_codec.from_base64(encoded) else panic("it's base64"))
    }

    scene()
  })
}

fn size_of(path: Str) -> Size { (read_file_bytes(path) else panic("{path} is missing")).size }

test "diff says what differs, and apply gives the new resource" with scenarios {
  with_foreign_resources(() => {
    expect run_command("diff r1 r2 up") == CommandResult {
      stdout: "removed a.png\nchanged c.png\nadded e.png\n",
      stderr: "1 added, 1 changed, 1 removed: the patch has {size_of("up")} bytes\n",
    }

    expect run_command("apply r1 up out") == CommandResult {}
    expect read_file_bytes("out") == read_file_bytes("r2")
    expect run_command("list out").stdout.lines() == [
      "bytes   size  icon     predicted from",
      "    6  10x10  b.png    -",
      "    6   11x4    d.png  b.png",
      "    6  10x26  c.png    -",
      "    6   10x3  e.png    -",
    ]
  })
}

test "a patch that goes to standard output sends the lines to standard error" with scenarios {
  with_foreign_resources(() => {
    usual = run_command("diff r1 r2 up")
    result = run_command("diff r1 r2 {each("/dev/stdout", "/dev/fd/1")}")
    expect result.exit_code == 0 and result.stderr == usual.stdout + usual.stderr
    expect not result.stdout.contains("changed")
  })
}

test "another parent is no change, but there's still a patch" with scenarios {
  with_foreign_resources(() => {
    expect run_command("diff r1 twin up") == CommandResult {
      stderr: "0 added, 0 changed, 0 removed: the patch has {size_of("up")} bytes\n",
    }

    expect run_command("apply r1 up out") == CommandResult {}
    expect read_file_bytes("out") == read_file_bytes("twin")
  })
}

test "diff and apply say which file they refuse, and leave the old output" with scenarios {
  with_foreign_resources(() => {
    expect run_command("diff r1 r2 up").exit_code == 0
    file = read_file_bytes("up") else []
    write_file("short", file[..file.size - 1])
    write_file("later", concat([file[..4], [2], file[5..]]))
    write_file("cut", (read_file_bytes("r1") else [])[..100])
    write_file("out", "old")
    for (command, message) in [
      ("diff r1 bad", "bad: d.png is damaged in the resource"),
      ("diff bad r1", "bad: d.png is damaged in the resource"),
      ("diff r1 cut", "cut: its index is damaged"),
      ("apply twin up", "up: it's a patch for another resource"),
      ("apply cut up", "up: it's a patch for another resource"),
      ("apply r1 short", "short: it's damaged or cut short"),
      ("apply r1 later", "later: it's from another version of this program"),
      ("apply r1 r2", "r2: it isn't a patch"),
    ] {
      expect run_command("{command} out") == refusal(1, message)
      expect read_file("out") == "old"
    }
  })
}

test "every command knows a patch from a resource" with scenarios {
  with_foreign_resources(() => {
    expect run_command("diff r1 r2 up").exit_code == 0
    for command in [
      "unpack up out", "get up a.png out", "list up", "diff up r1 out", "diff r1 up out",
      "apply up up out", "apply up r1 out",
    ] {
      expect run_command(command) == refusal(1, "up: it is a patch, and not an icon resource")
    }

    expect read_file_bytes("out") is none
  })
}

test "diff and apply don't overwrite either input" with scenarios {
  with_foreign_resources(() => {
    expect run_command("diff r1 r2 up").exit_code == 0
    for (command, input) in [
      ("diff r1 r2", "r1"),
      ("diff r1 r2", "r2"),
      ("apply r1 up", "r1"),
      ("apply r1 up", "up"),
    ] {
      kept = read_file_bytes(input)
      expect run_command("{command} ./{input}")
        == refusal(2, "{input} is an input, so it can't be written to")
      expect read_file_bytes(input) == kept
    }
  })
}

test "whatever fails, a patch or a patched resource is the old one or the new one" with scenarios {
  command = each("diff r1 r2 out", "apply r1 up out")
  with_foreign_resources(() => {
    expect run_command("diff r1 r2 up").exit_code == 0
    write_file("out", "old")
    check_all_or_nothing(command)
  })
}

test "a patch can be applied while it's made again" with scenarios {
  with_foreign_resources(() => {
    expect run_command("diff r1 twin up").exit_code == 0
    check_concurrent("diff r1 r2 up", "apply r1 up out")
  })
}

test "every command refuses a name that no file could have" with scenarios {
  with_foreign_resources(() => {
    write_file("icons/old.png", "old\n")
    expect run_command("diff good.ladder good.ladder up").exit_code == 0
    for command in [
      "list forged.ladder",
      "unpack forged.ladder icons --prune",
      "get forged.ladder a.png icons/got.png",
      "diff good.ladder forged.ladder icons/patch.png",
      "diff forged.ladder good.ladder icons/patch.png",
      "apply forged.ladder up icons/out.png",
    ] {
      expect run_command(command)
        == refusal(1, "forged.ladder: a name in it is one that no file could have")
      expect files_in("icons") == ["old.png"]
    }
  })
}

// A character from U+10FE80 on stands for a byte. Some runs of those are UTF-8: é, U+FFFD, and
// U+10FEC3 itself.
const name_pieces: List<Text> = [
  "a",
  "é",
  "a/a",
  "\u{fffd}",
  "\u{e000}",
  "\u{10fe2f}",
  "\u{10fec3}",
  "\u{10fea9}",
  "\u{10feff}",
  "\u{10feef}\u{10febf}\u{10febd}",
  "\u{10fef4}\u{10fe8f}\u{10febb}\u{10fe83}",
]

type FewPieces = List<u8> where it.size <= 4

// Asks the disk whether a file can be listed under that very name.
fn can_be_listed(name: Str) -> Bool {
  folder = io.Folder.open_or_create("probe")
  {
    if name.cut_last('/') is (above, some(_)) { folder.make_folders(above) }
    folder.save(name, "")
  } catch io.Error { reason: :invalid, .. } {
    return false
  }

  folder.walk(enter: _ => true).any(entry => entry.name == name)
}

test "apply gives a name, and unpack writes it, just if a file can have it" (
  pieces: FewPieces,
  is_whole: Bool,
) with scenarios {
  name = pieces.map(piece => name_pieces[piece % name_pieces.size]).join("") + ".png"
  (old_file, new_file) = (resource.write([blank("0.png")]), resource.write([blank(name)]))
  edits = Edits { removed: [0], added: [name], revised: [(0, Slot { picture: 0, parent: none })] }
  contents: Contents = if is_whole {
    :whole(new_file)
  } else {
    :delta(Delta { edits, carried: [] })
  }

  scenarios.run(main, autostart: false, () => {
    write_file("old", old_file)
    write_file("new", new_file)
    write_file("up", patch.write(Patch {
      old_digest: sha256(old_file),
      new_digest: sha256(new_file),
      contents,
    }))

    (applied, unpacked) = (run_command("apply old up out"), run_command("unpack new icons"))
    if can_be_listed(name) {
      expect applied == CommandResult {} and read_file_bytes("out") == new_file
      expect unpacked == CommandResult {}
    } else {
      expect applied == refusal(1, "up: a name in it is one that no file could have")
      expect unpacked == refusal(1, "new: a name in it is one that no file could have")
      expect read_file_bytes("out") is none and not is_folder("icons")
    }
  })
}

test "names that aren't UTF-8, or have private-use characters, come back" with scenarios {
  with_foreign_resources(() => {
    write_file("icons/old.png", "old\n")
    expect run_command("unpack good.ladder icons --prune")
      == CommandResult { stdout: "removed old.png\n" }
    expect run_command("pack icons again.ladder") is CommandResult { exit_code: 0, stdout: "", .. }
    expect run_command("diff good.ladder again.ladder none")
      is CommandResult { exit_code: 0, stdout: "", .. }
    expect run_command("unpack private.ladder private") == CommandResult {}
  })
}

fn write_files(folder: Str, names: [Text]) {
  for name in names { write_file("{folder}/{name}", "old") }
}

// Returns the names of the files in and below a folder, in order.
fn files_in(folder: Str) -> List<Text> {
  paths = main_host().edit_disk(disk => disk.files.keys())
  paths.filter_map(path => Text(try path.strip_prefix("{folder}/"))).sorted()
}

test "--prune removes the icons that a release dropped, and says which" with scenarios {
  with_foreign_resources(() => {
    write_files("icons", ["48/apps/old.png", "48.png", "Z.PNG", "extra/b.png"])
    write_files("icons", ["index.theme", "extra/b.png.bak"])
    expect run_command("unpack r1 icons") == CommandResult {}
    expect run_command("unpack bad icons --prune") == refusal(1, "d.png is damaged in the resource")
    expect run_command("unpack r2 icons --prune") == CommandResult {
      stdout: "removed 48.png\nremoved 48/apps/old.png\nremoved Z.PNG\nremoved a.png\n"
        + "removed extra/b.png\n",
    }

    expect run_command("unpack r2 icons --prune") == CommandResult {}
    expect files_in("icons")
      == ["b.png", "c.png", "d.png", "e.png", "extra/b.png.bak", "index.theme"]
    expect run_command("list icons/extra/b.png.bak")
      == refusal(1, "icons/extra/b.png.bak: it isn't an icon resource")
    expect run_command("pack icons/48 gone") == refusal(2, "icons/48: no such file or folder")
    expect run_command("pack icons again").exit_code == 0
    expect run_command("diff r2 again none") is CommandResult { exit_code: 0, stdout: "", .. }
  })
}

test "--prune goes by the exact name, and shows it as diff does" with scenarios {
  with_resource(() => {
    write_files("out", ["8.png", "4/A.png", "a.png", ".png", "a\n\u{1b}[8m.png", "png", "a.png "])
    expect run_command("unpack r out --prune").stdout.lines() == [
      "removed .png",
      "removed 4/A.png",
      "removed 8.png",
      "removed a\u{fffd}\u{fffd}[8m.png",
      "removed a.png",
    ]
    expect files_in("out") == ["4/a.png", "4/dark/a.png", "8.PNG", "a.png ", "png"]
  })
}

test "--prune removes nothing unless every icon was written" with scenarios {
  with_resource(() => {
    write_files("out", ["0.png", "8.PNG/in the way.png"])
    expect run_command("unpack r out --prune") == refusal(2, "out/8.PNG: it's a folder")
    expect read_file("out/0.png") == "old" and read_file("out/8.PNG/in the way.png") == "old"
  })
}

fn has_every_icon(folder: Str) -> Bool {
  ladder_of_icons().all(wanted => picture_in("{folder}/{wanted.name}") == wanted.picture)
}

test "whatever fails, icons are safe before any file goes, and pruning again finishes the job"
    with scenarios {
  dropped: List<Text> = ["2/dark/a.png", "4/b.png", "9.png"]
  with_resource(() => {
    write_files("out", dropped + ["4/a.png", "4/notes"])
    var is_done = false
    simulate(() => { is_done = run_command("unpack r out --prune").exit_code == 0 })
    scenarios.power_loss()
    expect has_every_icon("out") or dropped.all(name => read_file("out/{name}") == "old")
    if not is_done { expect run_command("unpack r out --prune").exit_code == 0 }

    scenarios.power_loss()
    expect has_every_icon("out")
    expect files_in("out") == ["4/a.png", "4/dark/a.png", "4/notes", "8.PNG"]
  })
}

fn is_folder(path: Str) -> Bool { main_host().edit_disk(disk => disk.is_folder(path)) }

test "--prune removes the folders that it empties, and no others" with scenarios {
  with_resource(() => {
    write_files("out", ["a/b/c/1.png", "a/b/2.png", "a/d.png/3.png", "e/4.png", "f/g/5.png", "f/h"])
    io.make_folders("out/e/empty")
    io.make_folders("out/empty.png")
    expect run_command("unpack r out --prune") == CommandResult {
      stdout: "removed a/b/2.png\nremoved a/b/c/1.png\nremoved a/d.png/3.png\nremoved e/4.png\n"
        + "removed f/g/5.png\n",
    }

    expect not is_folder("out/a") and not is_folder("out/f/g")
    expect is_folder("out/e/empty") and is_folder("out/empty.png") and read_file("out/f/h") == "old"
  })
}

test "the folder that was named stays, even if --prune empties it" with scenarios {
  scenarios.run(main, autostart: false, () => {
    write_file("r", resource.write([]))
    write_files("out", ["a/b.png"])
    expect run_command("unpack r out --prune") == CommandResult { stdout: "removed a/b.png\n" }
    expect is_folder("out") and not is_folder("out/a")
  })
}

test "--prune names what it can't remove, and the next run removes the rest" with scenarios {
  (second, refused, lines_before, lines_after) = each(
    ("b/2.png", "b/2.png", "removed a/1.png\n", "removed b/2.png\nremoved c.png\n"),
    ("b/d/2.png", "b/d", "removed a/1.png\nremoved b/d/2.png\n", "removed c.png\n"),
  )

  with_resource(() => {
    write_files("out", ["a/1.png", second, "c.png"])
    file_details.chmod("out/b", 0o555)
    expect run_command("unpack r out --prune")
      == CommandResult { ..refusal(2, "out/{refused}: access is denied"), stdout: lines_before }
    expect not is_folder("out/a")

    file_details.chmod("out/b", 0o755)
    expect run_command("unpack r out --prune") == CommandResult { stdout: lines_after }
  })
}

test "a folder that isn't emptied needn't be removable" with scenarios {
  with_resource(() => {
    write_files("out", ["locked/a/1.png", "locked/a/notes", "mounted/2.png", "mounted/notes"])
    file_details.chmod("out/locked", 0o555)
    main_host().edit_disk(disk => disk.mount("out/mounted"))
    expect run_command("unpack r out --prune")
      == CommandResult { stdout: "removed locked/a/1.png\nremoved mounted/2.png\n" }
  })
}

test "--prune doesn't remove its input, or the link that named it" with scenarios {
  (input, protected) = each(("out/r.png", "r.png"), ("to_inside", "r.png"), ("out/s.png", "s.png"))
  with_resource(() => {
    for name in ["r.png", "s"] { write_file("out/{name}", read_file_bytes("r") else []) }
    file_details.make_symlink("out/r.png", "to_inside")
    file_details.make_symlink("s", "out/s.png")
    write_file("out/0.png", "old")
    expect run_command("unpack {input} out --prune")
      == refusal(2, "out/{protected} is an input, so it can't be removed")
    expect run_command("list {input}") == run_command("list r")
    expect read_file("out/0.png") == "old"
  })
}

// Runs a test's commands on a disk that ignores case, and has icons of those names in "r".
fn with_caseless_disk(names: [Text], scene: fn()) {
  scenarios.run(main, autostart: false, () => {
    main_host().edit_disk(disk => { disk.ignores_case = true })
    write_file("r", resource.write(names.map(name => blank(name))))
    scene()
  })
}

test "--prune keeps an icon that the disk spells another way" with scenarios {
  names: List<Text> = ["A.png", "apps/b.png", "é.png"]
  with_caseless_disk(names, () => {
    write_files("out", ["a.png", "Apps/b.png", "Apps/c.png", "e\u{301}.png"])
    expect run_command("unpack r out --prune") == CommandResult { stdout: "removed Apps/c.png\n" }
    expect files_in("out") == ["Apps/b.png", "a.png", "e\u{301}.png"]
    out = io.Folder.open_to_read("out")
    for name in names {
      expect png.decode(out.read(name)).shape() == blank(name).shape
    }
  })
}

test "--prune fails if the disk makes one file of two icons" with scenarios {
  with_caseless_disk(["A.png", "a.png"], () => {
    write_file("out/b.png", "old")
    expect run_command("unpack r out --prune") == refusal(2, "out/a.png: it already exists")
    expect read_file("out/b.png") == "old"
  })
}

test "unpack fails if the disk makes one file of two different pictures" with scenarios {
  icons = [Icon { name: "Mail.png", picture: icon(2) }, Icon { name: "mail.png", picture: icon(3) }]
  with_caseless_disk([], () => {
    write_file("r", ladder.pack(icons, 0).file)
    expect run_command("unpack r out") == refusal(2, "out/mail.png: it already exists")
  })
}

// To a disk that ignores case, the names in a row are all one file's.
const spellings: List<List<Text>> = [
  ["a.png", "A.png", "a.PNG"],
  ["apps/a.png", "Apps/a.png", "apps/A.png"],
  ["apps/é.png", "APPS/É.png", "apps/e\u{301}.png"],
]

type OneOfThree = Int where 0 <= it < 3
data Spelled { file: OneOfThree, spelling: OneOfThree, design: OneOfThree }
type FewNames = List<Spelled> where it.size <= 4

fn Spelled.name(self) -> Text { spellings[@file][@spelling] }

test "unpack gives each name its own pixels, or names an icon that the disk can't keep apart" (
  wanted: FewNames,
  old_files: FewNames,
  should_prune: Bool,
) with scenarios {
  by_name = Map.of(wanted, one => (one.name(), one))
  icons =
    by_name.keys().sorted().map(name => { Icon { name, picture: icon(1 + by_name[name].design) } })

  clashing = wanted.filter(one => {
    wanted.any(other => other.file == one.file and other.spelling != one.spelling)
  })

  with_caseless_disk([], () => {
    write_file("r", ladder.pack(icons, 0).file)
    out = io.Folder.open_or_create("out")
    out.make_folders("aPPs")
    for one in old_files { out.save(one.name(), "old") }

    result = run_command(if should_prune { "unpack r out --prune" } else { "unpack r out" })
    if clashing.is_empty() {
      expect result.exit_code == 0 and result.stderr == ""
      for each_icon in icons {
        expect png.decode(out.read(each_icon.name)) == each_icon.picture
      }
    } else {
      expect clashing.any(one => result == refusal(2, "out/{one.name()}: it already exists"))
    }
  })
}

test "two runs at the same time both notice one file for two icons" with scenarios {
  with_caseless_disk(["A.png", "B.png", "a.png"], () => {
    simulate(only: [], () => {
      runs = [start_command("unpack r out"), start_command("unpack r out")]
      for each_run in runs { expect each_run.wait_for_exit(1m) == 2 }
    })
  })
}

test "two runs can replace a link at the same time" with scenarios {
  with_resource(() => {
    write_file("out/notes", "old")
    file_details.make_symlink("notes", "out/8.PNG")
    simulate(only: [], () => {
      runs = [start_command("unpack r out"), start_command("unpack r out")]
      for each_run in runs { expect each_run.wait_for_exit(1m) == 0 }
    })

    expect has_every_icon("out") and read_file("out/notes") == "old"
  })
}

test "two runs can prune a folder at the same time" with scenarios {
  with_resource(() => {
    write_files("out", ["2/dark/a.png", "2/a.png", "4/b.png", "4/notes"])
    simulate(only: [], () => {
      runs = [start_command("unpack r out --prune"), start_command("unpack r out --prune")]
      for each_run in runs { expect each_run.wait_for_exit(1m) == 0 }
    })

    expect has_every_icon("out") and not is_folder("out/2")
    expect files_in("out") == ["4/a.png", "4/dark/a.png", "4/notes", "8.PNG"]
  })
}
