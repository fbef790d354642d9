// Gets the icons back from a resource.
part proofs/decoding

import parallel
import ./ancestry
import ./codec
import ./picture
import ./resource

// This icon didn't decode to the pixels that were packed.
pub data Damaged { name: Text }

pub fn Damaged.message(self) -> Text { "{@name} is damaged in the resource" }

// What an entry stands for, or none if it or one of its ancestors is damaged.
pub spec fn picture_at(packed: resource.Resource, at: Int) -> picture.Picture? {
  decreases packed.depths.get(at) else 0

  entry = try packed.entries.get(at)
  position = entry.parent else return decoding_of(entry, none)
  decoding_of(entry, try picture_at(packed, position))
}

pub spec fn decoding_of(entry: resource.Entry, parent: read picture.Picture?) -> picture.Picture? {
  if decode(entry, parent) returns picture { picture } else { none }
}

// The resource has just these names and pictures, so they're what `unpack` returns.
pub spec fn stands_for(packed: resource.Resource, icons: [picture.Icon]) -> Bool {
  packed.entries.size == icons.size and every at, icon in icons {
    packed.entries[at].name == icon.name and picture_at(packed, at) == icon.picture
  }
}

pub spec fn is_undamaged(packed: resource.Resource) -> Bool {
  every at in 0..packed.entries.size { picture_at(packed, at) is not none }
}

// Decodes all the icons, a generation at a time.
pub fn unpack(packed: resource.Resource) -> List<picture.Icon> fails Damaged {
  claim never panics
  claim terminates
  claim succeeds == is_undamaged(packed)
  claim if succeeds {
    result.size == packed.entries.size and every at, icon in result {
      icon.name == packed.entries[at].name and picture_at(packed, at) == icon.picture
    }
  }

  entries = packed.entries
  var pictures = List<picture.Picture?>.filled(entries.size, none)
  for depth, generation in ancestry.generations(packed.depths) {
    invariant has_all_above(packed, pictures, depth)
    invariant every at, known in pictures { known is none or known == picture_at(packed, at) }

    decoded = parallel.map(generation, at => decode_child(packed, at, pictures))

    prove every index, at in generation { picture_at(packed, at) == decoded[index] }
    for index, picture in take decoded {
      invariant has_all_above(packed, pictures, depth)
      invariant every done in 0..index { pictures[generation[done]] is not none }
      invariant every at, known in pictures { known is none or known == picture_at(packed, at) }

      pictures[generation[index]] = picture
    }
  }

  var icons = List<picture.Icon>()
  for at, picture in take pictures {
    invariant icons.size == at

    icons.push(picture.Icon {
      name: entries[at].name,
      picture: picture else panic("each is in a generation"),
    })
  }

  icons
}

fn decode_child(packed: resource.Resource, at: Int, pictures: [picture.Picture?]) -> picture.Picture
    fails Damaged {
  proved require every other, known in pictures {
    known is none or known == picture_at(packed, other)
  }

  proved require 0 <= at < packed.entries.size
    and has_all_above(packed, pictures, packed.depths[at])
  claim never panics
  claim if succeeds { picture_at(packed, at) == result }
  claim if fails { not is_undamaged(packed) }

  entry = packed.entries[at]
  position = entry.parent else return decode(entry, none)
  decode(entry, pictures[position] else panic("a parent is in an earlier generation"))
}

// Decodes one icon, and no others but its ancestors. Returns none if there's no such name.
pub fn extract(packed: resource.Resource, name: Str) -> picture.Picture? fails Damaged {
  claim never panics

  // It gives what `unpack` would, and no damage stops it but that to the icon or an ancestor.
  claim every at, entry in packed.entries {
    if entry.name == name {
      if picture_at(packed, at) is some(wanted) { succeeds and result == wanted } else { fails }
    }
  }

  claim if every entry in packed.entries { entry.name != name } { succeeds and result is none }

  claim before codec.decode(body, _, _) {
    any at, entry in packed.entries { entry.name == name and needs_body(packed, at, body) }
  }

  var line: List<Size> = [try packed.entries.find_where(entry => entry.name == name)]
  while packed.entries[line[line.size - 1]].parent is some(parent) {
    invariant line.size > 0
      and is_line(packed.entries, line)
      and packed.entries[line[0]].name == name

    line.push(parent)
  }

  var picture: picture.Picture? = none
  for step, at in reverse line {
    invariant if step == line.size {
      picture is none
    } else {
      picture is not none and picture == picture_at(packed, line[step])
    }

    proof depends_on_line(packed, line, step)
    prove picture_at(packed, at) == decoding_of(packed.entries[at], picture)
    picture = decode(packed.entries[at], picture)
  }

  picture
}

// Whether this is the body of the entry, or of one of its ancestors.
pub spec fn needs_body(packed: resource.Resource, at: Int, body: [u8]) -> Bool {
  decreases packed.depths.get(at) else 0

  entry = packed.entries.get(at) else return false
  entry.body == body or (entry.parent is some(parent) and needs_body(packed, parent, body))
}

pub fn decode(entry: resource.Entry, parent: read picture.Picture?) -> picture.Picture
    fails Damaged {
  claim never panics
  claim if succeeds { result.checksum() == entry.checksum }

  picture = codec.decode(entry.body, entry.shape, parent)
  if picture.checksum() != entry.checksum { fail Damaged { name: entry.name } }
  picture
}
