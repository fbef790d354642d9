import ./ancestry
import ./samples { IconSet, icon, named, noise, release_of }

fn delta_of(from: Release, to: Release) -> Delta { between(from, to) else panic("pack wrote it") }

test "a delta carries just the pictures that are new, once each, and gives the new bytes" (
  old_set: IconSet,
  new_set: IconSet,
  links: u8,
) {
  (from, to) = (release_of(old_set.icons(), links % 4), release_of(new_set.icons(), links / 4 % 4))
  var expected = from.icons.map(old_icon => old_icon.picture)
  for new_icon in to.icons { expected.push_unique(new_icon.picture) }
  found = delta_of(from, to)
  expect decode_pool(from.icons, found.carried) == expected
  expect found.rebuild(from.file) == to.file
}

// With so few pictures, every pair is a candidate. This tries all 6^3 ways to give the new ones
// parents, and writes each one that has no cycle.
test "no other tree of links gives smaller pictures" {
  pool = named([icon(12), icon(6, :light, 3), icon(12, :dark), icon(6, :dark), icon(6, :disabled)])
  carried = delta_of(release_of(pool[..2]), release_of(pool[2..])).carried
  options = List.filled_by(3, at => List.filled_by(6, number => {
    parent = Size.of(number - 1)
    Entry { ..carried[at], parent, body: packing.encode(pictures_of(pool), 2 + at, parent) }
  }))

  var sizes = List<Size>()
  for number in 0..6 * 6 * 6 {
    entries = List.filled_by(3, at => options[at][number / 6.pow(at) % 6])
    parents = List<Size?>.filled(2, none) + entries.map(entry => entry.parent)
    if ancestry.depths_of(parents) is not none { sizes.push(resource.write(entries).size) }
  }

  expect sizes.size == 108 and sizes.min() == resource.write(carried).size
}

test "a new picture can be stored from a removed one, or from another new one" {
  removed = Picture { plane: noise(8, 8, 1) }
  added = Picture { plane: noise(9, 9, 2) }
  to = release_of(named([touched(removed), added, touched(added)]))
  carried = delta_of(release_of([Icon { name: "gone.png", picture: removed }]), to).carried
  expect carried[0].parent == 0 and (carried[1].parent == 3 or carried[2].parent == 2)
}

fn touched(take picture: Picture) -> Picture {
  picture.plane.pixels[40] ^= 1
  picture
}

// Thumbnails don't show hidden colors, so all of these look alike, and the first eight are picked.
test "a picture is tried from the old one of each of its names, however many others look like it" {
  hidden = List.filled_by(12, seed => {
    var plane = noise(8, 8, u8(seed))
    for edit pixel in plane.pixels { pixel &= 0x00ff_ffff }
    Picture { plane }
  })

  source = each(10, 11)
  changed = hidden[..10] + [touched(hidden[source]), touched(hidden[source])]
  carried = delta_of(release_of(named(hidden), 0), release_of(named(changed), 0)).carried
  expect carried.map(entry => entry.parent) == [source]
}
