// Tests of `get` and `list`, which read only a part of a resource.
import server/scenarios { CommandResult, read_file_bytes, run_command, write_file }
import ../picture { Picture, Plane }
import ../samples { icon }
import ./machine {
  ladder_of_icons, picture_in, refusal, with_foreign_resources, with_icons, with_resource,
}

test "get gives an icon whose ancestors are whole, whatever else is damaged" with scenarios {
  with_icons(() => {
    expect run_command("pack in r --links 0").exit_code == 0
    var file = read_file_bytes("r") else []
    file[file.size - 4] ^= 0xff
    write_file("r", file)
    expect run_command("get r 4/a.png one.png") == CommandResult {}
    expect run_command("get r 8.PNG one.png") == refusal(1, "8.PNG is damaged in the resource")
    expect picture_in("one.png") == icon(4)
  })
}

test "the icons that survive damage can be got, and packed again" with scenarios {
  with_foreign_resources(() => {
    write_file("icons/index.theme", "[Icon Theme]\n")
    expect run_command("get hurt.ladder a.png icons/x.png") == CommandResult {}
    expect run_command("get hurt.ladder d.png icons/y.png") == CommandResult {}
    wanted = Picture {
      plane: Plane.filled_by(8, 9, (x, y) => if x == 1 and y == 8 { 0x6100_0000 } else { 0 }),
    }

    expect picture_in("icons/x.png") == wanted and picture_in("icons/y.png") == wanted

    expect run_command("get hurt.ladder c.png icons/z.png")
      == refusal(1, "b.png is damaged in the resource")
    expect read_file_bytes("icons/z.png") is none

    packing = run_command("pack icons again.ladder")
    expect packing.exit_code == 0 and packing.stdout == "" and packing.stderr.contains("skipped")
    expect run_command("list again.ladder") == CommandResult {
      stdout: "bytes  size  icon     predicted from\n"
        + "   10   8x9  x.png    -\n"
        + "    6   8x9    y.png  x.png\n",
    }
  })
}

test "list has a line for each icon" with scenarios {
  with_resource(() => {
    result = run_command("list r")
    expect result.exit_code == 0 and result.stdout.lines().size == 4
    expect ladder_of_icons().all(each_icon => result.stdout.contains(each_icon.name))
  })
}
