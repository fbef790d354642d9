import crc
import ./delta { Delta }
import ./layout { Edits, Slot }
import ./packing
import ./picture { Shape }
import ./resource { Entry }
import ./samples { IconSet, blank, icon, named, release_of }

fn with_entries(entries: [Entry]) -> Release { Release.of(resource.write(entries)) }

fn first() -> Release { release_of(named([icon(6), icon(6, :dark), icon(12)])) }

fn second() -> Release {
  release_of(named([icon(6), icon(12), icon(12, :dark), icon(4)]))
}

test "a patch gives the new resource's bytes, whatever links either has" (
  old_set: IconSet,
  new_set: IconSet,
  links: u8,
) {
  (from, to) = (release_of(old_set.icons(), links % 4), release_of(new_set.icons(), links / 4 % 4))
  file = diff(from, to)
  expect apply(from.file, file) == to.file and file.size <= to.file.size + 200
}

// The decoder reads zeros past the end of a body, so these give the same pictures.
fn padded(release: Release) -> Release {
  with_entries(release.stored.entries.map(entry => Entry { ..entry, body: entry.body + [0] }))
}

test "either resource may have bytes that pack wouldn't have written" {
  (from, to) = (each(first(), padded(first())), each(second(), padded(second()), padded(first())))
  expect apply(from.file, diff(from, to)) == to.file
}

fn delta_in(file: [u8]) -> Delta? {
  if patch.read(file).contents is :delta(found) { found } else { none }
}

test "no picture is coded again for a new name or parent, whoever made the old resource" {
  from = each(first(), padded(first()))
  to = release_of(named([icon(6, :dark), icon(6), icon(6), icon(6, :dark)]), each(0, 8))
  file = diff(from, to)
  expect delta_in(file)?.carried == [] and apply(from.file, file) == to.file
}

test "no change needs no edit, even among copies" {
  same = release_of(named([icon(6), icon(12), icon(6), icon(6)]))
  expect delta_in(diff(same, same))?.edits == Edits { removed: [], added: [], revised: [] }
}

test "a patch carries NEW whole where that's smaller" {
  (from, to) = (first(), release_of([Icon { name: "a.png", picture: icon(1) }]))
  file = diff(from, to)
  expect delta_in(file) is none and delta.between(from, to) is not none
  expect file.size <= to.file.size + 200 and apply(from.file, file) == to.file
}

test "a patch fits no other resource, even one with the same icons" {
  other = each(second(), padded(first()), release_of(first().icons, 0))
  expect apply(other.file, diff(first(), second())) fails :another_resource
}

test "a patch that's changed, cut short or too long is refused" {
  (from, file) = (first(), diff(first(), second()))
  expect apply(from.file, file + [0]) fails :damaged
  for at in 0..file.size {
    var changed = copy file
    changed[at] ^= u8(1) << (at % 8)
    if at < 4 {
      expect apply(from.file, changed) fails :not_a_patch
      expect apply(from.file, file[..at]) fails :not_a_patch
    } else {
      expect apply(from.file, file[..at]) fails :damaged
      if at == 4 {
        expect apply(from.file, changed) fails :unknown_version
      } else {
        expect apply(from.file, changed) fails :damaged
      }
    }
  }
}

// It has the right checksum and digests.
fn forged(from: Release, take contents: Contents, new_file: [u8]) -> List<u8> {
  patch.write(Patch { old_digest: sha256(from.file), new_digest: sha256(new_file), contents })
}

test "a patch that carries a resource that doesn't unpack is refused" {
  good = first().stored.entries.first_where(entry => entry.parent is none) else panic("no root")
  new_file = resource.write([
    each(
      Entry { ..good, name: "../a.png" },
      Entry { ..good, name: "run.sh" },
      Entry { ..good, parent: 0 },
      Entry { ..good, body: [0x55; 9] },
      Entry { ..good, shape: Shape { width: 4096, height: 4096, is_deep: true } },
    ),
  ])
  expect apply(first().file, forged(first(), :whole(new_file), new_file)) fails :damaged
}

test "a patch can't make one icon's name the folder of another" {
  icons = ["a.png", "a.png/b.png"].map(name => Icon { name, picture: icon(2) })
  new_file = packing.pack(icons, 0).file
  expect Release.of(new_file) fails resource.Invalid.name_is_folder
  expect apply(first().file, forged(first(), :whole(new_file), new_file)) fails :damaged
}

// The two private-use characters stand for bytes that together are é, which is spelled as itself.
test "a patch can't give a name that no file could have" {
  new_file = resource.write([blank("a.png"), blank("\u{10fec3}\u{10fea9}.png")])
  expect apply(first().file, forged(first(), :whole(new_file), new_file)) fails :impossible_name
}

test "a patch that gives another resource than it says is refused" {
  expect apply(first().file, forged(first(), :whole(first().file), second().file)) fails :damaged
}

test "forged edits are refused" {
  alone = Slot { picture: 0, parent: none }
  no_edits = Edits { removed: [], added: [], revised: [] }
  edits = each(
    Edits { ..no_edits, revised: [(0, Slot { picture: 3, parent: none })] },
    Edits { ..no_edits, revised: [(0, Slot { picture: 0, parent: 3 })] },
    Edits { ..no_edits, revised: [(0, Slot { picture: 0, parent: 0 })] },
    Edits { ..no_edits, revised: [(3, alone)] },
    Edits { ..no_edits, added: ["a.png"], revised: [(0, alone)] },
    Edits { ..no_edits, added: ["0002.png"], revised: [(2, alone), (3, alone)] },
    Edits { ..no_edits, added: ["a/../../b.png"], revised: [(3, alone)] },
    Edits { ..no_edits, added: ["run.sh"], revised: [(3, alone)] },
    Edits { ..no_edits, added: ["0002.png/a.png"], revised: [(3, alone)] },
  )

  // This is before the digest of the result is looked at, which a forger could get right.
  expect build(first().file, :delta(Delta { edits, carried: [] })) fails _
}

test "forged pictures are refused" {
  found = delta.between(first(), second()) else panic("pack wrote it")
  good = found.carried[0]
  bad = each(
    Entry { ..good, parent: 3 },
    Entry { ..good, parent: 5 },
    Entry { ..good, body: [0x55; 9] },
    Entry { ..good, shape: Shape { width: 4096, height: 4096, is_deep: true } },
  )
  contents = Contents.delta(Delta { ..found, carried: [bad, found.carried[1]] })
  expect apply(first().file, forged(first(), contents, second().file)) fails :damaged
}

test "whatever a forger changes, the result is refused or unpacks" (changes: List<(u16, u8)>) {
  from = release_of(named([icon(3), icon(3, :dark), icon(5)]))
  to = release_of(named([icon(3), icon(5), icon(5, :dark), icon(2)]))
  var file = write(from, to, :delta(delta.between(from, to) else panic("pack wrote it")))
  file.truncate(file.size - 4)
  for (at, byte) in changes.first_items(2) { file[69 + at % (file.size - 69)] = byte }
  file.put_le32(crc.crc32(0, file))
  new_file = build(from.file, patch.read(file).contents) catch _ { return }
  _ = Release.of(new_file)
}
