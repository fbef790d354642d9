// Lemmas for the claims in decoding.stet.
part of decoding

// Every picture that has fewer ancestors than `depth` has been decoded.
spec fn has_all_above(packed: resource.Resource, pictures: [picture.Picture?], depth: Int) -> Bool {
  pictures.size == packed.depths.size and every at, own in packed.depths {
    if own < depth { pictures[at] is not none }
  }
}

// Each entry is followed by its parent.
spec fn is_line(entries: [resource.Entry], line: [Size]) -> Bool {
  (every at in line { at < entries.size })
    and every step in 1..line.size { entries[line[step - 1]].parent == line[step] }
}

proof fn depends_on_line(packed: resource.Resource, line: [Size], step: Int) {
  require is_line(packed.entries, line), 0 <= step < line.size
  claim needs_body(packed, line[0], packed.entries[line[step]].body)
  claim if picture_at(packed, line[step]) is none { picture_at(packed, line[0]) is none }

  if step > 0 { depends_on_line(packed, line[1..], step - 1) }
}
