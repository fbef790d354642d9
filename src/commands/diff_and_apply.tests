// Tests of `diff` and `apply`.
import server/scenarios {
  CommandResult, check_all_or_nothing, check_concurrent, read_file, read_file_bytes, run_command,
  write_file,
}
import ./machine { refusal, with_foreign_resources }

fn size_of(path: Str) -> Size { (read_file_bytes(path) else panic("{path} is missing")).size }

test "diff says what differs, and apply gives the new resource" with scenarios {
  with_foreign_resources(() => {
    expect run_command("diff r1 r2 up") == CommandResult {
      stdout: "removed a.png\nchanged c.png\nadded e.png\n",
      stderr: "1 added, 1 changed, 1 removed: the patch has {size_of("up")} bytes\n",
    }

    expect run_command("apply r1 up out") == CommandResult {}
    expect read_file_bytes("out") == read_file_bytes("r2")
    expect run_command("list out").stdout.lines() == [
      "bytes   size  icon     predicted from",
      "    6  10x10  b.png    -",
      "    6   11x4    d.png  b.png",
      "    6  10x26  c.png    -",
      "    6   10x3  e.png    -",
    ]
  })
}

test "another parent is no change, but there's still a patch" with scenarios {
  with_foreign_resources(() => {
    expect run_command("diff r1 twin up") == CommandResult {
      stderr: "0 added, 0 changed, 0 removed: the patch has {size_of("up")} bytes\n",
    }

    expect run_command("apply r1 up out") == CommandResult {}
    expect read_file_bytes("out") == read_file_bytes("twin")
  })
}

test "a patch that goes to standard output sends the lines to standard error" with scenarios {
  with_foreign_resources(() => {
    usual = run_command("diff r1 r2 up")
    result = run_command("diff r1 r2 {each("/dev/stdout", "/dev/fd/1")}")
    expect result.exit_code == 0 and result.stderr == usual.stdout + usual.stderr
    expect not result.stdout.contains("changed")
  })
}

test "diff and apply say which file they refuse, and leave the old output" with scenarios {
  with_foreign_resources(() => {
    expect run_command("diff r1 r2 up").exit_code == 0
    file = read_file_bytes("up") else []
    write_file("short", file[..file.size - 1])
    write_file("later", concat([file[..4], [2], file[5..]]))
    write_file("cut", (read_file_bytes("r1") else [])[..100])
    write_file("out", "old")
    for (command, message) in [
      ("diff r1 bad", "bad: d.png is damaged in the resource"),
      ("diff bad r1", "bad: d.png is damaged in the resource"),
      ("diff r1 cut", "cut: its index is damaged"),
      ("apply twin up", "up: it's a patch for another resource"),
      ("apply cut up", "up: it's a patch for another resource"),
      ("apply r1 short", "short: it's damaged or cut short"),
      ("apply r1 later", "later: it's from another version of this program"),
      ("apply r1 r2", "r2: it isn't a patch"),
    ] {
      expect run_command("{command} out") == refusal(1, message)
      expect read_file("out") == "old"
    }
  })
}

test "diff and apply don't overwrite either input" with scenarios {
  with_foreign_resources(() => {
    expect run_command("diff r1 r2 up").exit_code == 0
    for (command, input) in [
      ("diff r1 r2", "r1"),
      ("diff r1 r2", "r2"),
      ("apply r1 up", "r1"),
      ("apply r1 up", "up"),
    ] {
      kept = read_file_bytes(input)
      expect run_command("{command} ./{input}")
        == refusal(2, "{input} is an input, so it can't be written to")
      expect read_file_bytes(input) == kept
    }
  })
}

test "whatever fails, a patch or a patched resource is the old one or the new one" with scenarios {
  command = each("diff r1 r2 out", "apply r1 up out")
  with_foreign_resources(() => {
    expect run_command("diff r1 r2 up").exit_code == 0
    write_file("out", "old")
    check_all_or_nothing(command)
  })
}

test "a patch can be applied while it's made again" with scenarios {
  with_foreign_resources(() => {
    expect run_command("diff r1 twin up").exit_code == 0
    check_concurrent("diff r1 r2 up", "apply r1 up out")
  })
}
