// Tests of `unpack --prune`.
import file_details
import io
import server/scenarios {
  CommandResult, main_host, read_file, read_file_bytes, run_command, start_command, write_file,
}
import ../main { with_machine }
import ../png
import ../resource
import ../samples { blank }
import ./machine {
  files_in, has_every_icon, is_folder, refusal, with_caseless_disk, with_foreign_resources,
  with_resource, write_files,
}

// What goes.

test "--prune removes the icons that a release dropped, and says which" with scenarios {
  with_foreign_resources(() => {
    write_files("icons", ["48/apps/old.png", "48.png", "Z.PNG", "extra/b.png"])
    write_files("icons", ["index.theme", "extra/b.png.bak"])
    expect run_command("unpack r1 icons") == CommandResult {}
    expect run_command("unpack bad icons --prune") == refusal(1, "d.png is damaged in the resource")
    expect run_command("unpack r2 icons --prune") == CommandResult {
      stdout: "removed 48.png\nremoved 48/apps/old.png\nremoved Z.PNG\nremoved a.png\n"
        + "removed extra/b.png\n",
    }

    expect run_command("unpack r2 icons --prune") == CommandResult {}
    expect files_in("icons")
      == ["b.png", "c.png", "d.png", "e.png", "extra/b.png.bak", "index.theme"]
    expect run_command("list icons/extra/b.png.bak")
      == refusal(1, "icons/extra/b.png.bak: it isn't an icon resource")
    expect run_command("pack icons/48 gone") == refusal(2, "icons/48: no such file or folder")
    expect run_command("pack icons again").exit_code == 0
    expect run_command("diff r2 again none") is CommandResult { exit_code: 0, stdout: "", .. }
  })
}

test "--prune goes by the exact name, and shows it as diff does" with scenarios {
  with_resource(() => {
    write_files("out", ["8.png", "4/A.png", "a.png", ".png", "a\n\u{1b}[8m.png", "png", "a.png "])
    expect run_command("unpack r out --prune").stdout.lines() == [
      "removed .png",
      "removed 4/A.png",
      "removed 8.png",
      "removed a\u{fffd}\u{fffd}[8m.png",
      "removed a.png",
    ]
    expect files_in("out") == ["4/a.png", "4/dark/a.png", "8.PNG", "a.png ", "png"]
  })
}

test "--prune removes the folders that it empties, and no others" with scenarios {
  with_resource(() => {
    write_files("out", ["a/b/c/1.png", "a/b/2.png", "a/d.png/3.png", "e/4.png", "f/g/5.png", "f/h"])
    io.make_folders("out/e/empty")
    io.make_folders("out/empty.png")
    expect run_command("unpack r out --prune") == CommandResult {
      stdout: "removed a/b/2.png\nremoved a/b/c/1.png\nremoved a/d.png/3.png\nremoved e/4.png\n"
        + "removed f/g/5.png\n",
    }

    expect not is_folder("out/a") and not is_folder("out/f/g")
    expect is_folder("out/e/empty") and is_folder("out/empty.png") and read_file("out/f/h") == "old"
  })
}

// What stays.

test "the folder that was named stays, even if --prune empties it" with scenarios {
  with_machine(() => {
    write_file("r", resource.write([]))
    write_files("out", ["a/b.png"])
    expect run_command("unpack r out --prune") == CommandResult { stdout: "removed a/b.png\n" }
    expect is_folder("out") and not is_folder("out/a")
  })
}

test "--prune doesn't remove its input, or the link that named it" with scenarios {
  (input, protected) = each(("out/r.png", "r.png"), ("to_inside", "r.png"), ("out/s.png", "s.png"))
  with_resource(() => {
    for name in ["r.png", "s"] { write_file("out/{name}", read_file_bytes("r") else []) }
    file_details.make_symlink("out/r.png", "to_inside")
    file_details.make_symlink("s", "out/s.png")
    write_file("out/0.png", "old")
    expect run_command("unpack {input} out --prune")
      == refusal(2, "out/{protected} is an input, so it can't be removed")
    expect run_command("list {input}") == run_command("list r")
    expect read_file("out/0.png") == "old"
  })
}

test "--prune goes on if an icon has replaced a link on the way to the resource" with scenarios {
  with_resource(() => {
    write_file("kept/r", read_file_bytes("r") else [])
    write_file("out/0.png", "old")
    file_details.make_symlink("../kept", "out/8.PNG")
    expect run_command("unpack out/8.PNG/r out --prune")
      == CommandResult { stdout: "removed 0.png\n" }
    expect read_file_bytes("kept/r") == read_file_bytes("r")
  })
}

test "--prune keeps an icon that the disk spells another way" with scenarios {
  names: List<Text> = ["A.png", "apps/b.png", "é.png"]
  with_caseless_disk(names, () => {
    write_files("out", ["a.png", "Apps/b.png", "Apps/c.png", "e\u{301}.png"])
    expect run_command("unpack r out --prune") == CommandResult { stdout: "removed Apps/c.png\n" }
    expect files_in("out") == ["Apps/b.png", "a.png", "e\u{301}.png"]
    out = io.Folder.open_to_read("out")
    for name in names {
      expect png.decode(out.read(name)).shape() == blank(name).shape
    }
  })
}

// Failures, and other runs.

test "--prune removes nothing unless every icon was written" with scenarios {
  with_resource(() => {
    write_files("out", ["0.png", "8.PNG/in the way.png"])
    expect run_command("unpack r out --prune") == refusal(2, "out/8.PNG: it's a folder")
    expect read_file("out/0.png") == "old" and read_file("out/8.PNG/in the way.png") == "old"
  })
}

test "--prune fails if the disk makes one file of two icons" with scenarios {
  with_caseless_disk(["A.png", "a.png"], () => {
    write_file("out/b.png", "old")
    expect run_command("unpack r out --prune") == refusal(2, "out/a.png: it already exists")
    expect read_file("out/b.png") == "old"
  })
}

test "--prune names what it can't remove, and the next run removes the rest" with scenarios {
  (second, refused, lines_before, lines_after) = each(
    ("b/2.png", "b/2.png", "removed a/1.png\n", "removed b/2.png\nremoved c.png\n"),
    ("b/d/2.png", "b/d", "removed a/1.png\nremoved b/d/2.png\n", "removed c.png\n"),
  )

  with_resource(() => {
    write_files("out", ["a/1.png", second, "c.png"])
    file_details.chmod("out/b", 0o555)
    expect run_command("unpack r out --prune")
      == CommandResult { ..refusal(2, "out/{refused}: access is denied"), stdout: lines_before }
    expect not is_folder("out/a")

    file_details.chmod("out/b", 0o755)
    expect run_command("unpack r out --prune") == CommandResult { stdout: lines_after }
  })
}

test "a folder that isn't emptied needn't be removable" with scenarios {
  with_resource(() => {
    write_files("out", ["locked/a/1.png", "locked/a/notes", "mounted/2.png", "mounted/notes"])
    file_details.chmod("out/locked", 0o555)
    main_host().edit_disk(disk => disk.mount("out/mounted"))
    expect run_command("unpack r out --prune")
      == CommandResult { stdout: "removed locked/a/1.png\nremoved mounted/2.png\n" }
  })
}

test "whatever fails, icons are safe before any file goes, and pruning again finishes the job"
    with scenarios {
  dropped: List<Text> = ["2/dark/a.png", "4/b.png", "9.png"]
  with_resource(() => {
    write_files("out", dropped + ["4/a.png", "4/notes"])
    var is_done = false
    simulate(() => { is_done = run_command("unpack r out --prune").exit_code == 0 })
    scenarios.power_loss()
    expect has_every_icon("out") or dropped.all(name => read_file("out/{name}") == "old")
    if not is_done { expect run_command("unpack r out --prune").exit_code == 0 }

    scenarios.power_loss()
    expect has_every_icon("out")
    expect files_in("out") == ["4/a.png", "4/dark/a.png", "4/notes", "8.PNG"]
  })
}

test "two runs can prune a folder at the same time" with scenarios {
  with_resource(() => {
    write_files("out", ["2/dark/a.png", "2/a.png", "4/b.png", "4/notes"])
    simulate(only: [], () => {
      runs = [start_command("unpack r out --prune"), start_command("unpack r out --prune")]
      for each_run in runs { expect each_run.wait_for_exit(1m) == 0 }
    })

    expect has_every_icon("out") and not is_folder("out/2")
    expect files_in("out") == ["4/a.png", "4/dark/a.png", "4/notes", "8.PNG"]
  })
}
