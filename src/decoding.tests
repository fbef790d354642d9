import ./packing { pack }
import ./samples { family, icon, named }

fn failure_of<T>(work: fn() -> T fails Damaged) -> Damaged? {
  _ = work() catch damaged { return damaged }
  none
}

test "damage to an icon reaches just that icon and its descendants" {
  icons = family()
  entries = resource.read(pack(icons, 4).file).entries
  for broken in 0..entries.size {
    var changed = copy entries
    changed[broken].body = [0x55; 9]
    stored = resource.read(resource.write(changed))
    damaged = Damaged { name: icons[broken].name }
    expect failure_of(() => unpack(stored)) == damaged
    for at, wanted in icons {
      var ancestor = at
      while ancestor != broken and entries[ancestor].parent is some(parent) { ancestor = parent }
      if ancestor == broken {
        expect failure_of(() => extract(stored, wanted.name)) == damaged
      } else {
        expect extract(stored, wanted.name) == wanted.picture
      }
    }
  }
}

test "a changed byte never gives a wrong picture" (position: u16, flip: u8) {
  icons = named([icon(5), icon(5, :dark)])
  var file = pack(icons, 1).file
  file[position % file.size] ^= flip
  unpacked = unpack(resource.read(file)) catch _ { return }
  expect unpacked == icons
}
