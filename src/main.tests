// These tests run the real main on a simulated machine.
import server/scenarios {
  CommandResult, check_all_or_nothing, check_concurrent, read_file, read_file_bytes, run_command,
  write_file,
}
import ./picture { Picture, Shape }
import ./plain_png { Recipe, formats }
import ./resource { Entry }
import ./samples { icon }

fn ladder_of_icons() -> List<Icon> {
  [
    Icon { name: "4/dark/a.png", picture: icon(4, :dark) },
    Icon { name: "4/a.png", picture: icon(4) },
    Icon { name: "8.PNG", picture: icon(8) },
  ]
}

// Runs a test's commands on a machine that has those icons in the folder "in".
fn with_icons(scene: fn()) {
  scenarios.run(main, autostart: false, () => {
    for each_icon in ladder_of_icons() {
      write_file("in/{each_icon.name}", png.encode(each_icon.picture))
    }

    scene()
  })
}

fn with_resource(scene: fn()) {
  with_icons(() => {
    expect run_command("pack in r").exit_code == 0
    scene()
  })
}

fn picture_in(path: Str) -> Picture? {
  png.decode(try read_file_bytes(path)) catch _ { none }
}

fn refusal(exit_code: Int, message: Str) -> CommandResult {
  CommandResult { exit_code, stderr: "ladder: {message}\n" }
}

test "icons come back from unpack and from get" with scenarios {
  with_resource(() => {
    expect run_command("unpack r out") == CommandResult {}
    for wanted in ladder_of_icons() {
      expect picture_in("out/{wanted.name}") == wanted.picture
      expect run_command("get r {wanted.name} one.png") == CommandResult {}
      expect picture_in("one.png") == wanted.picture
    }
  })
}

test "PNG files of every format come back" with scenarios {
  made = formats().map(format => {
    Recipe { format, width: 5, height: 5, is_interlaced: true, has_transparency: true }.make()
  })

  scenarios.run(main, autostart: false, () => {
    for at, (file, _) in made { write_file("in/{at}.png", file) }
    expect run_command("pack in r --links 1").exit_code == 0
    expect run_command("unpack r out") == CommandResult {}
    for at, (_, picture) in made { expect picture_in("out/{at}.png") == picture }
  })
}

test "list has a line for each icon" with scenarios {
  with_resource(() => {
    result = run_command("list r")
    expect result.exit_code == 0 and result.stdout.lines().size == 4
    expect ladder_of_icons().all(each_icon => result.stdout.contains(each_icon.name))
  })
}

test "pack says what it skipped, and what it saved" with scenarios {
  with_icons(() => {
    write_file("in/index.theme", "")
    result = run_command("pack in r --links 0")
    size = (read_file_bytes("r") else []).size
    png_size = ladder_of_icons().sum(each_icon => Int(png.encode(each_icon.picture).size))
    expect result.stderr
      == "ladder: skipped index.theme, which isn't a PNG file\n"
        + "3 pictures: {png_size} bytes as PNG, {size} each alone, {size} packed\n"
  })
}

test "a skipped file's name can't hide or add a message" with scenarios {
  with_icons(() => {
    write_file("none/a\u{1b}[8m\nb", "")
    expect run_command("pack none r").stderr.lines()
      == [`ladder: skipped a\x1b[8m\x0ab, which isn't a PNG file`, "ladder: none has no PNG files"]
  })
}

test "each mistake has its message and exit code" with scenarios {
  with_resource(() => {
    expect run_command("get r b.png o") == refusal(1, "r has no icon named b.png")
    expect run_command("unpack in/8.PNG o") == refusal(1, "in/8.PNG: it isn't an icon resource")
    expect run_command("unpack x o") == refusal(2, "x: no such file or folder")
    expect run_command("pack in r --links -1").exit_code == 2

    write_file("none/a.txt", "")
    expect run_command("pack none r").stderr.ends_with("ladder: none has no PNG files\n")
    write_file("in/bad.png", "text")
    expect run_command("pack in r") == refusal(1, "bad.png: it isn't a PNG file")
  })
}

test "a damaged resource writes no icons" with scenarios {
  with_resource(() => {
    var file = read_file_bytes("r") else []
    file[file.size - 4] ^= 0xff
    write_file("r", file)
    expect run_command("unpack r out") == refusal(1, "8.PNG is damaged in the resource")
    expect read_file_bytes("out/4/a.png") is none
  })
}

// A transparent picture needs no body.
fn blank(name: Str, parent: Size? = none) -> Entry {
  shape = Shape { width: 10, height: 10, is_deep: false }
  Entry { name, shape, parent, checksum: 0x4622_0d0c, body: [] }
}

test "a resource is refused if any name doesn't end in .png" with scenarios {
  names = each([".git/config", "a.png"], ["a.png", "b.png/run.sh"])
  scenarios.run(main, autostart: false, () => {
    write_file("r", resource.write(names.map(name => blank(name))))
    write_file("project/.git/config", "kept")
    for command in ["unpack r project", "get r a.png out", "list r"] {
      expect run_command(command) == refusal(1, `r: a name in it doesn't end in ".png"`)
    }

    expect read_file("project/.git/config") == "kept"
    expect read_file_bytes("project/a.png") is none and read_file_bytes("out") is none
  })
}

test "a name may end in .png in any case of letters, and be nothing more" with scenarios {
  shape = Shape { width: 10, height: 3, is_deep: false }
  low = Entry { ..blank("b/c.Png"), shape, checksum: 0x395d_7a27 }
  scenarios.run(main, autostart: false, () => {
    write_file("r", resource.write([blank(".png"), blank("A.PNG", 0), low]))
    expect run_command("list r").stdout.lines() == [
      "bytes   size  icon     predicted from",
      "    6  10x10  .png     -",
      "    6  10x10    A.PNG  .png",
      "    6   10x3  b/c.Png  -",
    ]
    expect run_command("unpack r out") == CommandResult {}
    expect [".png", "A.PNG", "b/c.Png"].all(name => picture_in("out/{name}") is not none)
  })
}

test "get gives an icon whose ancestors are whole, whatever else is damaged" with scenarios {
  with_icons(() => {
    expect run_command("pack in r --links 0").exit_code == 0
    var file = read_file_bytes("r") else []
    file[file.size - 4] ^= 0xff
    write_file("r", file)
    expect run_command("get r 4/a.png one.png") == CommandResult {}
    expect run_command("get r 8.PNG one.png") == refusal(1, "8.PNG is damaged in the resource")
    expect picture_in("one.png") == icon(4)
  })
}

test "unpack replaces files of the same names, and leaves others alone" with scenarios {
  with_resource(() => {
    write_file("out/4/a.png", "old")
    write_file("out/4/b.png", "other")
    expect run_command("unpack r out") == CommandResult {}
    expect picture_in("out/4/a.png") == icon(4) and read_file("out/4/b.png") == "other"
  })
}

test "no command overwrites its input" with scenarios {
  with_resource(() => {
    expect run_command("pack in in/8.PNG")
      == refusal(2, "8.PNG is an input, so it can't be written to")
    expect run_command("get r 8.PNG r") == refusal(2, "r is an input, so it can't be written to")
    write_file("out/8.PNG", read_file_bytes("r") else [])
    expect run_command("unpack out/8.PNG out")
      == refusal(2, "out/8.PNG is an input, so it can't be written to")
    expect picture_in("in/8.PNG") == icon(8)
      and read_file_bytes("out/8.PNG") == read_file_bytes("r")
  })
}

test "whatever fails, the resource is the old one or the new one" with scenarios {
  with_icons(() => {
    write_file("r", "old")
    check_all_or_nothing("pack in r --links 0")
  })
}

test "whatever fails, unpacking again finishes the job, and what it reports done lasts"
    with scenarios {
  with_resource(() => {
    write_file("out/4/a.png", "old")
    write_file("out/4/b.png", "other")
    var is_done = false
    simulate(() => { is_done = run_command("unpack r out").exit_code == 0 })
    if not is_done { expect run_command("unpack r out") == CommandResult {} }

    scenarios.power_loss()
    for wanted in ladder_of_icons() { expect picture_in("out/{wanted.name}") == wanted.picture }
    expect read_file("out/4/b.png") == "other"
  })
}

test "a resource can be read while it's packed again" with scenarios {
  with_resource(() => check_concurrent("pack in r --links 0", "get r 4/a.png one.png"))
}
