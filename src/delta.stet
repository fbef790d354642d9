// Describes a new resource by what an old one lacks, and builds it again from that.
//
// A delta has none of the new resource's bodies. A body depends only on its picture and its
// parent's, so whoever has the pictures can code it again.
part proofs/delta

import parallel
import ./candidates
import ./changes { places }
import ./codec
import ./decoding
import ./layout { Edits, Layout, Slot }
import ./packing
import ./patch { Invalid }
import ./picture { Icon, Picture }
import ./release { Release }
import ./resource { Entry }

const look_alike_count = 8

// `carried` has the pictures that the old resource lacks, with no names. They're numbered on from
// its last picture, and each one's parent is the number of a picture of either kind.
pub data Delta { edits: Edits, carried: List<Entry> }

// Returns none if coding the new resource's pictures again wouldn't give its bytes.
pub fn between(from: Release, to: Release) -> Delta? {
  // It carries just the pictures that `gather` adds to the old ones, by the cheapest tree of links.
  spec gathered = gather(from.icons, to.icons)
  spec to_try = parents_to_try(gathered.0, from.icons, to.icons, gathered.1)
  claim if result is some(found) {
    any tree: List<Entry> {
      tree.size == from.icons.size + found.carried.size
        and tree[from.icons.size..] == found.carried
        and packing.are_cheapest(tree, gathered.0, from.icons.size, to_try)
        and packing.none_costs_more_than_alone(tree, gathered.0, from.icons.size)
    }
  }

  (pool, numbers) = gather(from.icons, to.icons)
  entries = to.stored.entries
  wanted = Layout {
    names: entries.map(entry => entry.name),
    slots: List.filled_by(entries.size, at => Slot {
      picture: numbers[at],
      parent: entries[at].parent,
    }),
  }

  if write(wanted, pool) != to.file { return none }
  known = from.icons.size
  (chosen, _) = packing.choose(pool, known, parents_to_try(pool, from.icons, to.icons, numbers))
  Delta { edits: wanted.edits_from(from.stored), carried: chosen[known..] }
}

// Returns a pool of the old icons and then each picture that they lack, once. Also returns each new
// icon's position in that pool.
fn gather(old_icons: [Icon], new_icons: [Icon]) -> (List<Icon>, List<Size>) {
  claim result.0.size >= old_icons.size and result.0[..old_icons.size] == old_icons
  claim are_found(new_icons, result.0, result.1)

  // No picture is coded that the old resource has, under any name, and none is coded twice.
  claim are_all_new(result.0, old_icons.size)

  var pool = copy old_icons, firsts = Map<Picture, Size>(), numbers = List<Size>()
  for at, icon in reverse old_icons {
    invariant every later in at..old_icons.size { firsts.has(old_icons[later].picture) }

    firsts[icon.picture] = at
  }

  old_places = places(old_icons.map(icon => icon.name))
  for icon in new_icons {
    invariant leads_into(firsts, pool) and every pooled in pool { firsts.has(pooled.picture) }

    // An icon that hasn't changed keeps its own number, even if it's a copy, and so needs no edit.
    if old_places.get(icon.name) is some(at) and old_icons[at].picture == icon.picture {
      numbers.push(at)
    } else if firsts.get(icon.picture) is some(first) {
      numbers.push(first)
    } else {
      firsts[icon.picture] = pool.size
      numbers.push(pool.size)
      pool.push(Icon { name: "", picture: icon.picture })
    }
  }

  (pool, numbers)
}

// A picture is tried from the old icons that had one of its new names, and from look-alikes.
fn parents_to_try(
  pool: [Icon],
  old_icons: [Icon],
  new_icons: [Icon],
  numbers: [Size],
) -> List<List<Size>> {
  old_places = places(old_icons.map(icon => icon.name))
  var namesakes = List.filled(pool.size, List<Size>())
  for at, icon in new_icons {
    if old_places.get(icon.name) is some(place) { namesakes[numbers[at]].push(place) }
  }

  candidates.parents_for_patch(pool, old_icons.size, namesakes, look_alike_count)
}

// Returns the new resource's file, having made sure that it unpacks.
pub fn Delta.rebuild(self, old_file: [u8]) -> List<u8> {
  claim if succeeds { release.unpacks(result) }

  base = resource.read(old_file)
  pool = decode_pool(decoding.unpack(base), @carried)
  wanted = @edits.apply_to(base) else fail Invalid.damaged
  for slot in wanted.slots {
    if slot.picture >= pool.size { fail Invalid.damaged }
    if slot.parent is some(parent) and parent >= wanted.slots.size { fail Invalid.damaged }
  }

  file = write(wanted, pool)
  stored = resource.read(file)
  stored.check_folders()
  if not packing.decodes_to(stored, pool, wanted.slots.map(slot => slot.picture)) {
    fail Invalid.damaged
  }

  file
}

// Returns the old icons and then the carried pictures, which it decodes a generation at a time.
fn decode_pool(take pool: List<Icon>, carried: [Entry]) -> List<Icon> {
  var children = List.filled(carried.size, List<Size>()), generation = List<Size>()
  for at, entry in carried {
    invariant are_children(children, carried, pool.size)
    invariant every root in generation {
      root < carried.size and is_ready(carried[root], pool.size, [])
    }

    if entry.body.size < codec.min_body_size(entry.shape) { fail Invalid.damaged }
    if entry.parent is some(parent) and parent >= pool.size {
      if parent - pool.size >= carried.size { fail Invalid.damaged }
      children[parent - pool.size].push(at)
    } else {
      generation.push(at)
    }
  }

  var pictures = List<Picture?>.filled(carried.size, none)
  while not generation.is_empty() {
    invariant every at in generation {
      at < carried.size and is_ready(carried[at], pool.size, pictures)
    }

    decoded = parallel.map(generation, at => decode_carried(carried[at], pool, pictures))
    for index, picture in take decoded {
      invariant every done in 0..index { pictures[generation[done]] is not none }

      pictures[generation[index]] = picture
    }

    generation = generation.flat_map(at => children[at])
  }

  // A picture on a cycle was never reached.
  for picture in take pictures {
    pool.push(Icon { name: "", picture: picture else fail Invalid.damaged })
  }

  pool
}

fn decode_carried(entry: Entry, old_icons: [Icon], pictures: [Picture?]) -> Picture {
  proved require is_ready(entry, old_icons.size, pictures)
  claim never panics

  parent = entry.parent else return decoding.decode(entry, none)
  if parent < old_icons.size { return decoding.decode(entry, old_icons[parent].picture) }
  decoding.decode(
    entry,
    pictures[parent - old_icons.size] else panic("a parent is in an earlier generation"),
  )
}

fn write(wanted: Layout, pool: [Icon]) -> List<u8> {
  proved require is_in_range(wanted, pool)

  resource.write(parallel.filled_by(wanted.slots.size, at => entry_at(wanted, pool, at)))
}

fn entry_at(wanted: Layout, pool: [Icon], at: Int) -> Entry {
  proved require is_in_range(wanted, pool) and 0 <= at < wanted.slots.size
  claim never panics

  slot = wanted.slots[at]
  picture = pool[slot.picture].picture
  Entry {
    name: wanted.names[at],
    shape: picture.shape(),
    parent: slot.parent,
    checksum: picture.checksum(),
    body: packing.encode(
      pool,
      slot.picture,
      slot.parent.map(parent => wanted.slots[parent].picture),
    ),
  }
}
