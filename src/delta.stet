// Describes a new resource by what an old one lacks, and builds it again from that.
//
// A delta has none of the new resource's bodies. A body depends only on its picture and its
// parent's, so whoever has the pictures can code it again.
import parallel
import ./changes { places }
import ./ladder
import ./layout { Edits, Layout, Slot }
import ./patch { Invalid }
import ./picture { Icon, Picture }
import ./release { Release }
import ./resource { Entry }

pub data Delta { edits: Edits }

// Returns none if coding the new resource's pictures again wouldn't give its bytes.
pub fn between(from: Release, to: Release) -> Delta? {
  (pool, numbers) = gather(from.icons, to.icons)
  if pool.size > from.icons.size { return none }
  entries = to.packed.entries
  wanted = Layout {
    names: entries.map(entry => entry.name),
    slots: List.filled_by(entries.size, at => Slot {
      picture: numbers[at],
      parent: entries[at].parent,
    }),
  }

  if write(wanted, pool) != to.file { return none }
  Delta { edits: wanted.edits_from(from.packed) }
}

// Returns a pool of the old icons and then each picture that they lack, once. Also returns each new
// icon's position in that pool.
fn gather(old_icons: [Icon], new_icons: [Icon]) -> (List<Icon>, List<Size>) {
  var pool = copy old_icons, firsts = Map<Picture, Size>(), numbers = List<Size>()
  for at, icon in reverse old_icons { firsts[icon.picture] = at }

  old_places = places(old_icons.map(icon => icon.name))
  for icon in new_icons {
    // An icon that hasn't changed keeps its own number, even if it's a copy, and so needs no edit.
    if old_places.get(icon.name) is some(at) and old_icons[at].picture == icon.picture {
      numbers.push(at)
    } else if firsts.get(icon.picture) is some(first) {
      numbers.push(first)
    } else {
      firsts[icon.picture] = pool.size
      numbers.push(pool.size)
      pool.push(Icon { name: "", picture: icon.picture })
    }
  }

  (pool, numbers)
}

// Returns the new resource's file, having made sure that it unpacks.
pub fn Delta.rebuild(self, old_file: [u8]) -> List<u8> {
  base = resource.read(old_file)
  pool = ladder.unpack(base)
  wanted = @edits.apply_to(base) else fail Invalid.damaged
  for slot in wanted.slots {
    if slot.picture >= pool.size { fail Invalid.damaged }
    if slot.parent is some(parent) and parent >= wanted.slots.size { fail Invalid.damaged }
  }

  file = write(wanted, pool)
  packed = resource.read(file)
  packed.check_folders()
  if not ladder.decodes_to(packed, pool, wanted.slots.map(slot => slot.picture)) {
    fail Invalid.damaged
  }

  file
}

fn write(wanted: Layout, pool: [Icon]) -> List<u8> {
  resource.write(parallel.filled_by(wanted.slots.size, at => entry_at(wanted, pool, at)))
}

fn entry_at(wanted: Layout, pool: [Icon], at: Int) -> Entry {
  slot = wanted.slots[at]
  picture = pool[slot.picture].picture
  Entry {
    name: wanted.names[at],
    shape: picture.shape(),
    parent: slot.parent,
    checksum: ladder.checksum(picture),
    body: ladder.encode(
      pool,
      slot.picture,
      slot.parent.map(parent => wanted.slots[parent].picture),
    ),
  }
}
