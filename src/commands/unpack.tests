// Tests of `unpack`. Those of its option --prune are in prune.tests.
import file_details
import io
import server/scenarios {
  CommandResult, read_file, read_file_bytes, run_command, start_command, write_file,
}
import ../packing
import ../picture { Icon }
import ../png
import ../samples { icon }
import ./machine {
  files_in, has_every_icon, ladder_of_icons, picture_in, refusal, with_caseless_disk, with_resource,
}

test "unpack replaces files of the same names, and leaves others alone" with scenarios {
  with_resource(() => {
    write_file("out/4/a.png", "old")
    write_file("out/4/b.png", "other")
    expect run_command("unpack r out") == CommandResult {}
    expect picture_in("out/4/a.png") == icon(4) and read_file("out/4/b.png") == "other"
  })
}

test "a damaged resource writes no icons" with scenarios {
  with_resource(() => {
    var file = read_file_bytes("r") else []
    file[file.size - 4] ^= 0xff
    write_file("r", file)
    expect run_command("unpack r out") == refusal(1, "8.PNG is damaged in the resource")
    expect read_file_bytes("out/4/a.png") is none
  })
}

test "whatever fails, unpacking again finishes the job, and what it reports done lasts"
    with scenarios {
  with_resource(() => {
    write_file("out/4/a.png", "old")
    write_file("out/4/b.png", "other")
    var is_done = false
    simulate(() => { is_done = run_command("unpack r out").exit_code == 0 })
    if not is_done { expect run_command("unpack r out") == CommandResult {} }

    scenarios.power_loss()
    for wanted in ladder_of_icons() { expect picture_in("out/{wanted.name}") == wanted.picture }
    expect read_file("out/4/b.png") == "other"
  })
}

// Symbolic links that have icons' names.

test "unpack replaces an alias that's installed as a link" with scenarios {
  with_resource(() => {
    write_file("out/4/mail.png", "old")
    file_details.make_symlink("mail.png", "out/4/a.png")
    expect run_command("unpack r out") == CommandResult {}
    expect picture_in("out/4/a.png") == icon(4) and read_file("out/4/mail.png") == "old"
  })
}

test "whatever fails, unpacking again replaces the links, and not what they led to" with scenarios {
  with_resource(() => {
    for name in ["away.png", "out/4/b.png"] { write_file(name, "other") }
    file_details.make_symlink("b.png", "out/4/a.png")
    file_details.make_symlink("../away.png", "out/8.PNG")
    var is_done = false
    simulate(() => { is_done = run_command("unpack r out").exit_code == 0 })
    if not is_done { expect run_command("unpack r out") == CommandResult {} }

    scenarios.power_loss()
    expect has_every_icon("out")
      and files_in("out") == ["4/a.png", "4/b.png", "4/dark/a.png", "8.PNG"]
    expect read_file("away.png") == "other" and read_file("out/4/b.png") == "other"
  })
}

test "two runs can replace a link at the same time" with scenarios {
  with_resource(() => {
    write_file("out/notes", "old")
    file_details.make_symlink("notes", "out/8.PNG")
    simulate(only: [], () => {
      runs = [start_command("unpack r out"), start_command("unpack r out")]
      for each_run in runs { expect each_run.wait_for_exit(1m) == 0 }
    })

    expect has_every_icon("out") and read_file("out/notes") == "old"
  })
}

// Disks that ignore case.

test "unpack fails if the disk makes one file of two different pictures" with scenarios {
  icons = [Icon { name: "Mail.png", picture: icon(2) }, Icon { name: "mail.png", picture: icon(3) }]
  with_caseless_disk([], () => {
    write_file("r", packing.pack(icons, 0).file)
    expect run_command("unpack r out") == refusal(2, "out/mail.png: it already exists")
  })
}

// To a disk that ignores case, the names in a row are all one file's.
const spellings: List<List<Text>> = [
  ["a.png", "A.png", "a.PNG"],
  ["apps/a.png", "Apps/a.png", "apps/A.png"],
  ["apps/é.png", "APPS/É.png", "apps/e\u{301}.png"],
]

type OneOfThree = Int where 0 <= it < 3
data Spelled { file: OneOfThree, spelling: OneOfThree, design: OneOfThree }
type FewNames = List<Spelled> where it.size <= 4

fn Spelled.name(self) -> Text { spellings[@file][@spelling] }

test "unpack gives each name its own pixels, or names an icon that the disk can't keep apart" (
  wanted: FewNames,
  old_files: FewNames,
  should_prune: Bool,
) with scenarios {
  by_name = Map.of(wanted, one => (one.name(), one))
  icons =
    by_name.keys().sorted().map(name => { Icon { name, picture: icon(1 + by_name[name].design) } })

  clashing = wanted.filter(one => {
    wanted.any(other => other.file == one.file and other.spelling != one.spelling)
  })

  with_caseless_disk([], () => {
    write_file("r", packing.pack(icons, 0).file)
    out = io.Folder.open_or_create("out")
    out.make_folders("aPPs")
    for one in old_files { out.save(one.name(), "old") }

    result = run_command(if should_prune { "unpack r out --prune" } else { "unpack r out" })
    if clashing.is_empty() {
      expect result.exit_code == 0 and result.stderr == ""
      for each_icon in icons {
        expect png.decode(out.read(each_icon.name)) == each_icon.picture
      }
    } else {
      expect clashing.any(one => result == refusal(2, "out/{one.name()}: it already exists"))
    }
  })
}

test "two runs at the same time both notice one file for two icons" with scenarios {
  with_caseless_disk(["A.png", "B.png", "a.png"], () => {
    simulate(only: [], () => {
      runs = [start_command("unpack r out"), start_command("unpack r out")]
      for each_run in runs { expect each_run.wait_for_exit(1m) == 2 }
    })
  })
}
