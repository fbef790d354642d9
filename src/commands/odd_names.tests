// Tests of the names that the commands accept in a resource, and those that they refuse.
import io
import sha256 { sha256 }
import server/scenarios { CommandResult, read_file, read_file_bytes, run_command, write_file }
import ../delta { Delta }
import ../layout { Edits, Slot }
import ../main { with_machine }
import ../patch { Contents, Patch }
import ../resource
import ../samples { blank }
import ./machine { files_in, is_folder, picture_in, refusal, with_foreign_resources }

test "a name may end in .png in any case of letters, and be nothing more" with scenarios {
  with_machine(() => {
    write_file("r", resource.write([blank(".png"), blank("A.PNG", 0), blank("b/c.Png", height: 3)]))
    expect run_command("list r").stdout.lines() == [
      "bytes   size  icon     predicted from",
      "    6  10x10  .png     -",
      "    6  10x10    A.PNG  .png",
      "    6   10x3  b/c.Png  -",
    ]
    expect run_command("unpack r out") == CommandResult {}
    expect [".png", "A.PNG", "b/c.Png"].all(name => picture_in("out/{name}") is not none)
  })
}

test "names that aren't UTF-8, or have private-use characters, come back" with scenarios {
  with_foreign_resources(() => {
    write_file("icons/old.png", "old\n")
    expect run_command("unpack good.ladder icons --prune")
      == CommandResult { stdout: "removed old.png\n" }
    expect run_command("pack icons again.ladder") is CommandResult { exit_code: 0, stdout: "", .. }
    expect run_command("diff good.ladder again.ladder none")
      is CommandResult { exit_code: 0, stdout: "", .. }
    expect run_command("unpack private.ladder private") == CommandResult {}
  })
}

test "a resource is refused if any name doesn't end in .png" with scenarios {
  names = each([".git/config", "a.png"], ["a.png", "b.png/run.sh"])
  with_machine(() => {
    write_file("r", resource.write(names.map(name => blank(name))))
    write_file("project/.git/config", "kept")
    for command in ["unpack r project", "unpack r project --prune", "get r a.png out", "list r"] {
      expect run_command(command) == refusal(1, `r: a name in it doesn't end in ".png"`)
    }

    expect read_file("project/.git/config") == "kept"
    expect read_file_bytes("project/a.png") is none and read_file_bytes("out") is none
  })
}

test "every command refuses a name that no file could have" with scenarios {
  with_foreign_resources(() => {
    write_file("icons/old.png", "old\n")
    expect run_command("diff good.ladder good.ladder up").exit_code == 0
    for command in [
      "list forged.ladder",
      "unpack forged.ladder icons --prune",
      "get forged.ladder a.png icons/got.png",
      "diff good.ladder forged.ladder icons/patch.png",
      "diff forged.ladder good.ladder icons/patch.png",
      "apply forged.ladder up icons/out.png",
    ] {
      expect run_command(command)
        == refusal(1, "forged.ladder: a name in it is one that no file could have")
      expect files_in("icons") == ["old.png"]
    }
  })
}

test "a name that no file could have is reported before an earlier name's fault" with scenarios {
  with_foreign_resources(() => {
    expect run_command("list two.ladder")
      == refusal(1, "two.ladder: a name in it is one that no file could have")
  })
}

// A character from U+10FE80 on stands for a byte. Some runs of those are UTF-8: é, U+FFFD, and
// U+10FEC3 itself.
const name_pieces: List<Text> = [
  "a",
  "é",
  "a/a",
  "\u{fffd}",
  "\u{e000}",
  "\u{10fe2f}",
  "\u{10fec3}",
  "\u{10fea9}",
  "\u{10feff}",
  "\u{10feef}\u{10febf}\u{10febd}",
  "\u{10fef4}\u{10fe8f}\u{10febb}\u{10fe83}",
]

type FewPieces = List<u8> where it.size <= 4

// Asks the disk whether a file can be listed under that very name.
fn can_be_listed(name: Str) -> Bool {
  folder = io.Folder.open_or_create("probe")
  {
    if name.cut_last('/') is (above, some(_)) { folder.make_folders(above) }
    folder.save(name, "")
  } catch io.Error { reason: :invalid, .. } {
    return false
  }

  folder.walk(enter: _ => true).any(entry => entry.name == name)
}

test "apply gives a name, and unpack writes it, just if a file can have it" (
  pieces: FewPieces,
  is_whole: Bool,
) with scenarios {
  name = pieces.map(piece => name_pieces[piece % name_pieces.size]).join("") + ".png"
  (old_file, new_file) = (resource.write([blank("0.png")]), resource.write([blank(name)]))
  edits = Edits { removed: [0], added: [name], revised: [(0, Slot { picture: 0, parent: none })] }
  contents: Contents = if is_whole {
    :whole(new_file)
  } else {
    :delta(Delta { edits, carried: [] })
  }

  with_machine(() => {
    write_file("old", old_file)
    write_file("new", new_file)
    write_file("up", patch.write(Patch {
      old_digest: sha256(old_file),
      new_digest: sha256(new_file),
      contents,
    }))

    (applied, unpacked) = (run_command("apply old up out"), run_command("unpack new icons"))
    if can_be_listed(name) {
      expect applied == CommandResult {} and read_file_bytes("out") == new_file
      expect unpacked == CommandResult {}
    } else {
      expect applied == refusal(1, "up: a name in it is one that no file could have")
      expect unpacked == refusal(1, "new: a name in it is one that no file could have")
      expect read_file_bytes("out") is none and not is_folder("icons")
    }
  })
}

test "a name that's another's folder is listed, but diff refuses it" with scenarios {
  with_foreign_resources(() => {
    expect run_command("list nested.ladder") == CommandResult {
      stdout: "bytes   size  icon         predicted from\n"
        + "    6  10x10  a.png        -\n"
        + "    6   10x3  a.png/b.png  -\n",
    }

    expect run_command("diff nested.ladder nested.ladder up")
      == refusal(1, "nested.ladder: a name in it is both a file and a folder")
  })
}
