// Lemmas for the claims in checking.stet.
part of checking

// The entry decodes to its own picture, if it's given its parent's.
spec fn link_holds(stored: Resource, pictures: [read Picture], at: Int) -> Bool {
  entry = stored.entries.get(at) else return false
  own = pictures.get(at) else return false
  parent = entry.parent else return decoding_of(entry, none) == own
  pictures.get(parent) is some(source) and decoding_of(entry, source) == own
}

proof fn links_add_up(stored: Resource, pictures: [read Picture], at: Int) {
  require 0 <= at < pictures.size, pictures.size == stored.entries.size
  require every other in 0..pictures.size { link_holds(stored, pictures, other) }
  claim picture_at(stored, at) == pictures[at]
  decreases stored.depths[at]

  if stored.entries[at].parent is some(parent) { links_add_up(stored, pictures, parent) }
}
