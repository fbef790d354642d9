// Lemmas for the claims in decoding.stet.
part of decoding

// Every picture that has fewer ancestors than `depth` has been decoded.
spec fn has_all_above(stored: Resource, pictures: [Picture?], depth: Int) -> Bool {
  pictures.size == stored.depths.size and every at, own in stored.depths {
    if own < depth { pictures[at] is not none }
  }
}

// Each entry is followed by its parent.
spec fn is_line(entries: [Entry], line: [Size]) -> Bool {
  (every at in line { at < entries.size })
    and every step in 1..line.size { entries[line[step - 1]].parent == line[step] }
}

proof fn depends_on_line(stored: Resource, line: [Size], step: Int) {
  require is_line(stored.entries, line), 0 <= step < line.size
  claim needs_body(stored, line[0], stored.entries[line[step]].body)
  claim if picture_at(stored, line[step]) is none { picture_at(stored, line[0]) is none }

  if step > 0 { depends_on_line(stored, line[1..], step - 1) }
}
