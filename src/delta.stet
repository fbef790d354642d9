// Describes a new resource by what an old one lacks, and builds it again from that.
//
// A delta has none of the new resource's bodies. A body depends only on its picture and its
// parent's, so whoever has the pictures can code it again.
part proofs/delta

import parallel
import ./candidates
import ./changes { places }
import ./checking
import ./codec
import ./decoding
import ./layout { Edits, Layout, Slot }
import ./packing
import ./patch { Invalid }
import ./picture { Icon, Picture, pictures_of }
import ./release { Release }
import ./repeats
import ./resource { Entry }

const look_alike_count = 8

// `carried` has the pictures that the old resource lacks, with no names. They're numbered on from
// its last picture, and each one's parent is the number of a picture of either kind.
pub data Delta { edits: Edits, carried: List<Entry> }

// The pictures that a delta refers to by number: the old icons', and then each that those lack,
// once. `numbers` has each new icon's position among them.
data Pool { pictures: List<read Picture>, numbers: List<Size> }

// Returns none if coding the new resource's pictures again wouldn't give its bytes.
pub fn between(from: Release, to: Release) -> Delta? {
  // It carries just the pictures that `gather` adds to the old ones, by the cheapest tree of links.
  spec gathered = gather(from.icons, to.icons)
  spec to_try = candidates.for_patch(
    gathered.pictures,
    from.icons.size,
    gathered.namesakes(from.icons, to.icons),
    look_alike_count,
  )
  claim if result is some(found) {
    any tree: List<Entry> {
      tree.size == from.icons.size + found.carried.size
        and tree[from.icons.size..] == found.carried
        and packing.are_cheapest(tree, gathered.pictures, from.icons.size, to_try)
        and packing.none_costs_more_than_alone(tree, gathered.pictures, from.icons.size)
    }
  }

  pool = gather(from.icons, to.icons)
  entries = to.stored.entries
  wanted = Layout {
    names: entries.map(entry => entry.name),
    slots: List.filled_by(entries.size, at => Slot {
      picture: pool.numbers[at],
      parent: entries[at].parent,
    }),
  }

  if write(wanted, pictures_of(to.icons)) != to.file { return none }
  known = from.icons.size
  namesakes = pool.namesakes(from.icons, to.icons)
  parents = candidates.for_patch(pool.pictures, known, namesakes, look_alike_count)
  chosen = packing.choose(pool.pictures, known, parents)
  Delta { edits: wanted.edits_from(from.stored), carried: chosen.entries[known..] }
}

fn gather(old_icons: [Icon], new_icons: [Icon]) -> Pool {
  claim result.pictures.size >= old_icons.size
    and every at, icon in old_icons { result.pictures[at] == icon.picture }
  claim are_found(new_icons, result)

  // No picture is coded that the old resource has, under any name, and none is coded twice.
  claim are_all_new(result.pictures, old_icons.size)

  known = old_icons.size
  all = pictures_of(old_icons) + pictures_of(new_icons)
  copies = repeats.copies(all)
  old_places = places(old_icons.map(icon => icon.name))
  var pictures = pictures_of(old_icons), numbers = List<Size>()
  for at, icon in new_icons {
    invariant every pooled in pictures {
      any earlier in 0..known + at { all[earlier] == pooled }
    }

    original = copies.first_of(known + at)

    // An icon that hasn't changed keeps its own number, even if it's a copy, and so needs no edit.
    if old_places.get(icon.name) is some(place) and copies.first_of(place) == original {
      numbers.push(place)
    } else if original < known {
      numbers.push(original)
    } else if original < known + at {
      numbers.push(numbers[original - known])
    } else {
      numbers.push(pictures.size)
      pictures.push(icon.picture)
    }
  }

  Pool { pictures, numbers }
}

// Returns for each picture the old icons that had one of its new names.
fn Pool.namesakes(self, old_icons: [Icon], new_icons: [Icon]) -> List<List<Size>> {
  old_places = places(old_icons.map(icon => icon.name))
  var namesakes = List.filled(@pictures.size, List<Size>())
  for at, icon in new_icons {
    if old_places.get(icon.name) is some(place) { namesakes[@numbers[at]].push(place) }
  }

  namesakes
}

// Returns the new resource's file, having made sure that it unpacks.
pub fn Delta.rebuild(self, old_file: [u8]) -> List<u8> {
  claim if succeeds { release.unpacks(result) }

  base = resource.read(old_file)
  pool = decode_pool(decoding.unpack(base), @carried)
  wanted = @edits.apply_to(base) else fail Invalid.damaged
  for slot in wanted.slots {
    if slot.picture >= pool.size { fail Invalid.damaged }
    if slot.parent is some(parent) and parent >= wanted.slots.size { fail Invalid.damaged }
  }

  pictures = pictures_for(wanted.slots, pool)
  file = write(wanted, pictures)
  stored = resource.read(file)
  stored.check_folders()
  copies = repeats.group(wanted.slots.map(slot => slot.picture))
  if not checking.decodes_to(stored, pictures, copies) { fail Invalid.damaged }

  file
}

// Returns the old icons' pictures and then the carried ones, which it decodes a generation at a
// time.
fn decode_pool(take old_icons: List<Icon>, carried: [Entry]) -> List<Picture> {
  known = old_icons.size
  var pictures = List<Picture?>()
  for icon in take old_icons { pictures.push(icon.picture) }
  pictures.grow_by(carried.size, none)

  var children = List.filled(carried.size, List<Size>()), generation = List<Size>()
  for at, entry in carried {
    invariant are_children(children, carried, known)
    invariant every root in generation {
      root < carried.size and decoding.is_ready(carried[root], pictures)
    }

    if entry.body.size < codec.min_body_size(entry.shape) { fail Invalid.damaged }
    if entry.parent is some(parent) and parent >= known {
      if parent - known >= carried.size { fail Invalid.damaged }
      children[parent - known].push(at)
    } else {
      generation.push(at)
    }
  }

  while not generation.is_empty() {
    invariant every at in generation {
      at < carried.size and decoding.is_ready(carried[at], pictures)
    }

    decoded = parallel.map(generation, at => decoding.decode_child(carried[at], pictures))
    for index, picture in take decoded {
      invariant every done in 0..index { pictures[known + generation[done]] is not none }

      pictures[known + generation[index]] = picture
    }

    generation = generation.flat_map(at => children[at])
  }

  // A picture on a cycle was never reached.
  var pool = List<Picture>()
  for picture in take pictures { pool.push(picture else fail Invalid.damaged) }
  pool
}

fn pictures_for(slots: [Slot], pool: [Picture]) -> List<read Picture> {
  proved require every slot in slots { slot.picture < pool.size }
  claim never panics
  claim result.size == slots.size and every at, slot in slots { result[at] == pool[slot.picture] }

  slots.map(slot => pool[slot.picture])
}

// Codes the resource that has that layout. `pictures` has each name's picture.
fn write(wanted: Layout, pictures: [read Picture]) -> List<u8> {
  proved require is_in_range(wanted, pictures)

  resource.write(parallel.filled_by(wanted.slots.size, at => entry_at(wanted, pictures, at)))
}

fn entry_at(wanted: Layout, pictures: [read Picture], at: Int) -> Entry {
  proved require is_in_range(wanted, pictures) and 0 <= at < wanted.slots.size
  claim never panics

  parent = wanted.slots[at].parent
  Entry {
    name: wanted.names[at],
    shape: pictures[at].shape(),
    parent,
    checksum: pictures[at].checksum(),
    body: packing.encode(pictures, at, parent),
  }
}
