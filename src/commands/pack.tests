// Tests of `pack`.
import server/scenarios {
  CommandResult, check_all_or_nothing, check_concurrent, read_file_bytes, run_command, write_file,
}
import ../main { with_machine }
import ../plain_png { Recipe, formats }
import ../png
import ./machine { ladder_of_icons, picture_in, with_icons, with_resource }

test "PNG files of every format come back" with scenarios {
  made = formats().map(format => {
    Recipe { format, width: 5, height: 5, is_interlaced: true, has_transparency: true }.make()
  })

  with_machine(() => {
    for at, (file, _) in made { write_file("in/{at}.png", file) }
    expect run_command("pack in r --links 1").exit_code == 0
    expect run_command("unpack r out") == CommandResult {}
    for at, (_, picture) in made { expect picture_in("out/{at}.png") == picture }
  })
}

test "pack says what it skipped, and what it saved" with scenarios {
  with_icons(() => {
    write_file("in/index.theme", "")
    result = run_command("pack in r --links 0")
    size = (read_file_bytes("r") else []).size
    png_size = ladder_of_icons().sum(each_icon => Int(png.encode(each_icon.picture).size))
    expect result.stderr
      == "ladder: skipped index.theme, which isn't a PNG file\n"
        + "3 pictures: {png_size} bytes as PNG, {size} each alone, {size} packed\n"
  })
}

test "a skipped file's name can't hide or add a message" with scenarios {
  with_icons(() => {
    write_file("none/a\u{1b}[8m\nb", "")
    expect run_command("pack none r").stderr.lines()
      == [`ladder: skipped a\x1b[8m\x0ab, which isn't a PNG file`, "ladder: none has no PNG files"]
  })
}

test "whatever fails, the resource is the old one or the new one" with scenarios {
  with_icons(() => {
    write_file("r", "old")
    check_all_or_nothing("pack in r --links 0")
  })
}

test "a resource can be read while it's packed again" with scenarios {
  with_resource(() => check_concurrent("pack in r --links 0", "get r 4/a.png one.png"))
}
