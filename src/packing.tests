import ./decoding
import ./samples { Alias, Sketch, family, icon, named }
import ./scale

type Sketches = List<Sketch> where it.size <= 5
type Aliases = List<Alias> where it.size <= 8

test "every icon comes back, with the others or by itself" (sketches: Sketches, link_count: u8) {
  icons = named(sketches.map(sketch => sketch.picture()))
  stored = resource.read(pack(icons, link_count % 5).file)
  expect decoding.unpack(stored) == icons
  for wanted in icons {
    expect decoding.extract(stored, wanted.name) == wanted.picture
  }

  expect decoding.extract(stored, "other.png") is none
}

test "no icon takes more of the file than it does alone" {
  (linked, alone) = (pack(family(), 4), pack(family(), 0))
  expect linked.saved > 0 and linked.file.size + linked.saved == alone.file.size
  alone_entries = resource.read(alone.file).entries
  for at, entry in resource.read(linked.file).entries {
    expect alone_entries[at].parent is none and entry.body.size <= alone_entries[at].body.size
  }
}

// This tries all 4^4 ways to give the icons parents, and writes each one that's a tree.
test "no other tree gives a smaller file" {
  icons = family()[..4]
  trials = measure(pictures_of(icons), 0, candidates.for_resource(pictures_of(icons), 3))
  entries = resource.read(pack(icons, 3).file).entries
  var sizes = List<Size>()
  for number in 0..256 {
    file = resource.write(List.filled_by(4, at => {
      trial = trials[at][(number >> (2 * at)) % 4]
      Entry { ..entries[at], parent: trial.parent, body: trial.body.value }
    }))

    _ = resource.read(file) catch :bad_parents { continue }
    sizes.push(file.size)
  }

  expect sizes.size == 125 and sizes.min() == resource.write(entries).size
}

test "a known icon has no body, but can be a parent" {
  entries = choose([icon(24), icon(24, :dark)], 1, [[], [0]]).entries
  expect entries[0].body.is_empty() and entries[1].parent == 0
  expect entries[1].body == codec.encode(icon(24, :dark), icon(24))
}

fn size_from_every_pair(icons: [Icon]) -> Size {
  all = List.filled_by(icons.size, at => Size(at))
  chosen = choose(pictures_of(icons), 0, all.map(child => all.filter(parent => parent != child)))
  resource.write(all.map(at => Entry { ..chosen.entries[at], name: icons[at].name })).size
}

test "with aliases, every name comes back, and no links or all of them mean what they say" (
  aliases: Aliases,
  link_count: u8,
) {
  icons = named(aliases.map(alias => alias.picture()))
  expect decoding.unpack(resource.read(pack(icons, link_count % 5).file)) == icons
  expect resource.read(pack(icons, 0).file).entries.all(entry => entry.parent is none)
  expect pack(icons, icons.size).file.size == size_from_every_pair(icons)
}

// A parent's number takes a second byte from position 127 on. So the last picture costs less as an
// enlargement of the first than as a copy of its neighbor.
test "an alias is stored from another picture where that's cheaper than from its copy" {
  enlarged = Picture { plane: scale.resized(icon(1).plane, 2, 2) }
  icons = named(List.filled(127, icon(1)) + [enlarged, enlarged])
  expect resource.read(pack(icons, icons.size).file).entries[128].parent == 0
}
