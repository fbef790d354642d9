// Follows pictures up to their ancestors.

// Each picture is deeper than its parent, so none can be its own ancestor.
pub spec fn descends(parents: [Size?], depths: [Size]) -> Bool {
  depths.size == parents.size and every picture, parent in parents {
    if parent is some(source) { source < parents.size and depths[source] < depths[picture] }
  }
}

// Returns how many ancestors each picture has, or none if there's a cycle or a missing parent.
pub fn depths_of(parents: [Size?]) -> List<Size>? {
  claim if result is some(depths) { descends(parents, depths) }

  var children = List.filled(parents.size, List<Size>()), to_visit = List<Size>()
  for picture, parent in parents {
    if parent is some(source) {
      if source >= parents.size { return none }
      children[source].push(picture)
    } else {
      to_visit.push(picture)
    }
  }

  var depths = List.filled(parents.size, Size(0))
  while to_visit.pop() is some(picture) {
    for child in children[picture] {
      depths[child] = depths[picture] + 1
      to_visit.push(child)
    }
  }

  // A picture on a cycle was never reached, so it's no deeper than its parent.
  for picture, parent in parents {
    if parent is some(source) and depths[source] >= depths[picture] { return none }
  }

  depths
}

test "depths, cycles and missing parents" {
  expect depths_of([2, none, 1, 1]) == [2, 0, 1, 1]
  expect depths_of([0]) is none and depths_of([none, 2, 3, 1]) is none
  expect depths_of([none, 2]) is none
}
