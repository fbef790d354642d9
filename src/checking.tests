import ./packing { pack }
import ./samples { icon, named }

test "pack's last check notices one wrong bit, or a missing icon" {
  var icons = named([icon(4), icon(8)])
  file = pack(icons, 1).file
  entries = resource.read(file).entries
  expect restores(file, entries, icons) and not restores(file[1..], entries, icons)
  expect not restores(file, entries, icons[..1]) and not restores(file, entries[..1], icons)
  icons[1].picture.plane.pixels[0] ^= 1
  expect not restores(file, entries, icons)
}

fn passes(stored: Resource, pictures: [read Picture]) -> Bool {
  decodes_to(stored, pictures, repeats.copies(pictures))
}

test "the check of a rebuilt resource notices a wrong picture, body or count" {
  icons = named([icon(4), icon(8), icon(8, :dark)])
  stored = resource.read(pack(icons, 2).file)
  pictures = pictures_of(icons)
  expect passes(stored, pictures)
  expect not passes(stored, [pictures[0], pictures[1], pictures[1]])
    and not passes(stored, pictures[..2])
  var changed = copy stored.entries
  changed[each(0..3)].body = [0x55; 9]
  expect not passes(resource.read(resource.write(changed)), pictures)
}

test "the check notices a wrong entry among copies, though it skips those that are the same" {
  icons = named(List.filled(4, icon(4)))
  entries = resource.read(pack(icons, each(0, 1)).file).entries
  var changed = copy entries
  edit entry = changed[each(0..4)]
  entry = each(
    Entry { ..entry, body: [0x55; 9] },
    Entry { ..entry, checksum: entry.checksum ^ 1 },
    Entry { ..entry, shape: icon(2).shape() },
  )

  expect restores(resource.write(entries), entries, icons)
  expect not restores(resource.write(changed), changed, icons)
}
