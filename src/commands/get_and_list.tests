// Tests of `get` and `list`, which read only a part of a resource.
import server/scenarios { CommandResult, read_file_bytes, run_command, write_file }
import ../samples { icon }
import ./machine { ladder_of_icons, picture_in, refusal, with_icons, with_resource }

test "get gives an icon whose ancestors are whole, whatever else is damaged" with scenarios {
  with_icons(() => {
    expect run_command("pack in r --links 0").exit_code == 0
    var file = read_file_bytes("r") else []
    file[file.size - 4] ^= 0xff
    write_file("r", file)
    expect run_command("get r 4/a.png one.png") == CommandResult {}
    expect run_command("get r 8.PNG one.png") == refusal(1, "8.PNG is damaged in the resource")
    expect picture_in("one.png") == icon(4)
  })
}

test "list has a line for each icon" with scenarios {
  with_resource(() => {
    result = run_command("list r")
    expect result.exit_code == 0 and result.stdout.lines().size == 4
    expect ladder_of_icons().all(each_icon => result.stdout.contains(each_icon.name))
  })
}
