// Checks a resource that was just coded against its pictures, since the coder isn't proved.
part proofs/checking

import parallel
import ./decoding { decoding_of, picture_at }
import ./picture { Icon, Picture, Shape, pictures_of }
import ./repeats { Groups }
import ./resource { Entry, Resource }

// All that decides whether an entry decodes to its picture. `picture` and `parent` are groups of
// copies.
data Coding { picture: Size, parent: Size?, shape: Shape, checksum: u32, body: [u8] }

// Whether the file reads back as those entries, and they decode to those icons.
pub fn restores(file: [u8], entries: [Entry], icons: [Icon]) -> Bool {
  claim if result {
    resource.read(file) returns stored
      and stored.entries == entries
      and decoding.stands_for(stored, icons)
  }

  stored = resource.read(file) catch _ { return false }
  pictures = pictures_of(icons)
  stored.entries == entries
    and entries.map(entry => entry.name) == icons.map(icon => icon.name)
    and decodes_to(stored, pictures, repeats.copies(pictures))
}

// Whether each entry decodes to the picture at its own position. Unlike `unpack`, this keeps none
// that it decodes, so many names for one large picture take little memory. `copies` has those
// that the caller knows of, and only saves time.
pub fn decodes_to(stored: Resource, pictures: [read Picture], copies: Groups) -> Bool {
  proved require repeats.join_only_equals(copies, pictures)
  claim if result { decoding.is_undamaged(stored) }
  claim if result {
    pictures.size == stored.entries.size
      and every at in 0..pictures.size { picture_at(stored, at) == pictures[at] }
  }

  if pictures.size != stored.entries.size { return false }

  // Of the entries that store one picture in the same way, it only has to decode the first.
  alike = repeats.group(List.filled_by(pictures.size, at => {
    entry = stored.entries[at]
    Coding {
      picture: copies.group_of[at],
      parent: entry.parent.map(parent => copies.group_of[parent]),
      shape: entry.shape,
      checksum: entry.checksum,
      body: entry.body,
    }
  }))

  verdicts = parallel.map(alike.firsts, at => is_link_right(stored, pictures, at))
  if verdicts.has(false) { return false }
  prove every at in 0..pictures.size { link_holds(stored, pictures, at) }

  prove every at in 0..pictures.size { picture_at(stored, at) == pictures[at] } by {
    links_add_up(stored, pictures, at)
  }

  true
}

fn is_link_right(stored: Resource, pictures: [read Picture], at: Int) -> Bool {
  proved require 0 <= at < pictures.size and pictures.size == stored.entries.size
  claim never panics
  claim if result { link_holds(stored, pictures, at) }

  entry = stored.entries[at]
  parent: read Picture? = entry.parent.map(position => pictures[position])
  (decoding.decode(entry, parent) == pictures[at]) catch _ { false }
}
