// Gets the icons back from a resource.
part proofs/decoding

import parallel
import ./ancestry
import ./codec
import ./picture { Icon, Picture }
import ./resource { Entry, Resource }

// This icon didn't decode to the pixels that were packed.
pub data Damaged { name: Text }

pub fn Damaged.message(self) -> Text { "{@name} is damaged in the resource" }

// What an entry stands for, or none if it or one of its ancestors is damaged.
pub spec fn picture_at(stored: Resource, at: Int) -> Picture? {
  decreases stored.depths.get(at) else 0

  entry = try stored.entries.get(at)
  position = entry.parent else return decoding_of(entry, none)
  decoding_of(entry, try picture_at(stored, position))
}

pub spec fn decoding_of(entry: Entry, parent: read Picture?) -> Picture? {
  if decode(entry, parent) returns picture { picture } else { none }
}

// The resource has just these names and pictures, so they're what `unpack` returns.
pub spec fn stands_for(stored: Resource, icons: [Icon]) -> Bool {
  stored.entries.size == icons.size and every at, icon in icons {
    stored.entries[at].name == icon.name and picture_at(stored, at) == icon.picture
  }
}

pub spec fn is_undamaged(stored: Resource) -> Bool {
  every at in 0..stored.entries.size { picture_at(stored, at) is not none }
}

// Decodes all the icons, a generation at a time.
pub fn unpack(stored: Resource) -> List<Icon> fails Damaged {
  claim never panics
  claim terminates
  claim succeeds == is_undamaged(stored)
  claim if succeeds {
    result.size == stored.entries.size and every at, icon in result {
      icon.name == stored.entries[at].name and picture_at(stored, at) == icon.picture
    }
  }

  entries = stored.entries
  var pictures = List<Picture?>.filled(entries.size, none)
  for depth, generation in ancestry.generations(stored.depths) {
    invariant has_all_above(stored, pictures, depth)
    invariant every at, known in pictures { known is none or known == picture_at(stored, at) }

    decoded = parallel.map(generation, at => decode_at(stored, at, pictures))

    // Their parents were right, so this generation is too.
    prove every index, at in generation { picture_at(stored, at) == decoded[index] }
    for index, picture in take decoded {
      invariant has_all_above(stored, pictures, depth)
      invariant every done in 0..index { pictures[generation[done]] is not none }
      invariant every at, known in pictures { known is none or known == picture_at(stored, at) }

      pictures[generation[index]] = picture
    }
  }

  var icons = List<Icon>()
  for at, picture in take pictures {
    icons.push(Icon {
      name: entries[at].name,
      picture: picture else panic("each is in a generation"),
    })
  }

  icons
}

// Its claims say what `decode_child` means in a whole resource, which keeps `unpack`'s proof quick.
fn decode_at(stored: Resource, at: Int, pictures: [Picture?]) -> Picture fails Damaged {
  proved require every other, known in pictures {
    known is none or known == picture_at(stored, other)
  }

  proved require 0 <= at < stored.entries.size
    and has_all_above(stored, pictures, stored.depths[at])
  claim never panics
  claim if succeeds { picture_at(stored, at) == result }
  claim if fails { not is_undamaged(stored) }

  decode_child(stored.entries[at], pictures)
}

// `pictures` has those that have been decoded so far, by the numbers that entries give as parents.
pub fn decode_child(entry: Entry, pictures: [Picture?]) -> Picture fails Damaged {
  proved require is_ready(entry, pictures)
  claim never panics

  position = entry.parent else return decode(entry, none)
  decode(entry, pictures[position] else panic("a parent is in an earlier generation"))
}

// It has no parent, or one that has been decoded.
pub spec fn is_ready(entry: Entry, pictures: [Picture?]) -> Bool {
  parent = entry.parent else return true
  parent < pictures.size and pictures[parent] is not none
}

// Decodes one icon, and no others but its ancestors. Returns none if there's no such name.
pub fn extract(stored: Resource, name: Str) -> Picture? fails Damaged {
  claim never panics

  // It gives what `unpack` would, and no damage stops it but that to the icon or an ancestor.
  claim every at, entry in stored.entries {
    if entry.name == name {
      if picture_at(stored, at) is some(wanted) { succeeds and result == wanted } else { fails }
    }
  }

  claim if every entry in stored.entries { entry.name != name } { succeeds and result is none }

  claim before codec.decode(body, _, _) {
    any at, entry in stored.entries { entry.name == name and needs_body(stored, at, body) }
  }

  var line: List<Size> = [try stored.entries.find_where(entry => entry.name == name)]
  while stored.entries[line[line.size - 1]].parent is some(parent) {
    invariant line.size > 0
      and is_line(stored.entries, line)
      and stored.entries[line[0]].name == name

    line.push(parent)
  }

  var picture: Picture? = none
  for step, at in reverse line {
    invariant if step == line.size {
      picture is none
    } else {
      picture is not none and picture == picture_at(stored, line[step])
    }

    proof depends_on_line(stored, line, step)
    prove picture_at(stored, at) == decoding_of(stored.entries[at], picture)
    picture = decode(stored.entries[at], picture)
  }

  picture
}

// Whether this is the body of the entry, or of one of its ancestors.
pub spec fn needs_body(stored: Resource, at: Int, body: [u8]) -> Bool {
  decreases stored.depths.get(at) else 0

  entry = stored.entries.get(at) else return false
  entry.body == body or (entry.parent is some(parent) and needs_body(stored, parent, body))
}

pub fn decode(entry: Entry, parent: read Picture?) -> Picture fails Damaged {
  claim never panics
  claim if succeeds { result.checksum() == entry.checksum }

  picture = codec.decode(entry.body, entry.shape, parent)
  if picture.checksum() != entry.checksum { fail Damaged { name: entry.name } }
  picture
}
