// These tests run the real main on a simulated machine, and span several commands. Each command's
// own are in commands/.
import server/scenarios { CommandResult, read_file_bytes, run_command, write_file }
import ./commands/machine {
  ladder_of_icons, picture_in, refusal, with_foreign_resources, with_resource,
}
import ./samples { icon }

// Runs a test's commands on a machine whose disk is empty.
pub fn with_machine(scene: fn()) { scenarios.run(main, autostart: false, scene) }

test "icons come back from unpack and from get" with scenarios {
  with_resource(() => {
    expect run_command("unpack r out") == CommandResult {}
    for wanted in ladder_of_icons() {
      expect picture_in("out/{wanted.name}") == wanted.picture
      expect run_command("get r {wanted.name} one.png") == CommandResult {}
      expect picture_in("one.png") == wanted.picture
    }
  })
}

test "each mistake has its message and exit code" with scenarios {
  with_resource(() => {
    expect run_command("get r b.png o") == refusal(1, "r has no icon named b.png")
    expect run_command("unpack in/8.PNG o") == refusal(1, "in/8.PNG: it isn't an icon resource")
    expect run_command("unpack x o") == refusal(2, "x: no such file or folder")
    expect run_command("pack in r --links -1").exit_code == 2

    write_file("none/a.txt", "")
    expect run_command("pack none r").stderr.ends_with("ladder: none has no PNG files\n")
    write_file("in/bad.png", "text")
    expect run_command("pack in r") == refusal(1, "bad.png: it isn't a PNG file")
  })
}

test "every command knows a patch from a resource" with scenarios {
  with_foreign_resources(() => {
    expect run_command("diff r1 r2 up").exit_code == 0
    for command in [
      "unpack up out", "get up a.png out", "list up", "diff up r1 out", "diff r1 up out",
      "apply up up out", "apply up r1 out",
    ] {
      expect run_command(command) == refusal(1, "up: it is a patch, and not an icon resource")
    }

    expect read_file_bytes("out") is none
  })
}

test "no command overwrites its input" with scenarios {
  with_resource(() => {
    expect run_command("pack in in/8.PNG")
      == refusal(2, "8.PNG is an input, so it can't be written to")
    expect run_command("get r 8.PNG r") == refusal(2, "r is an input, so it can't be written to")
    write_file("out/8.PNG", read_file_bytes("r") else [])
    expect run_command("unpack out/8.PNG out")
      == refusal(2, "out/8.PNG is an input, so it can't be written to")
    expect picture_in("in/8.PNG") == icon(8)
      and read_file_bytes("out/8.PNG") == read_file_bytes("r")
  })
}
