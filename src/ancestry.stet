// Follows pictures up to their ancestors.

// Each picture is deeper than its parent, so none can be its own ancestor.
pub spec fn descends(parents: [Size?], depths: [Size]) -> Bool {
  depths.size == parents.size and every picture, parent in parents {
    if parent is some(source) { source < parents.size and depths[source] < depths[picture] }
  }
}

// Returns how many ancestors each picture has, or none if there's a cycle or a missing parent.
pub fn depths_of(parents: [Size?]) -> List<Size>? {
  claim if result is some(depths) { descends(parents, depths) }
  claim if result is some(depths) {
    every depth in depths { depth <= depths.size }
  }

  var children = List.filled(parents.size, List<Size>()), to_visit = List<Size>()
  for picture, parent in parents {
    invariant every own in children {
      every child in own { child < parents.size }
    }

    if parent is some(source) {
      if source >= parents.size { return none }
      children[source].push(picture)
    } else {
      to_visit.push(picture)
    }
  }

  // A picture has one parent, so none is visited twice.
  var depths = List.filled(parents.size, Size(0))
  for visited in 0..parents.size {
    invariant every depth in depths { depth <= visited }

    picture = to_visit.pop() else break
    child_depth = depths[picture] + 1
    for child in children[picture] {
      depths[child] = child_depth
      to_visit.push(child)
    }
  }

  // A picture on a cycle was never reached, so it's no deeper than its parent.
  for picture, parent in parents {
    if parent is some(source) and depths[source] >= depths[picture] { return none }
  }

  depths
}

// Returns the pictures that have each depth.
pub fn generations(depths: [Size]) -> List<List<Size>> {
  proved require every depth in depths { depth <= depths.size }
  claim never panics
  claim every picture, depth in depths { depth < result.size and result[depth].has(picture) }
  claim every depth, pictures in result {
    every picture in pictures { picture < depths.size and depths[picture] == depth }
  }

  var by_depth = List.filled((depths.max() else 0) + 1, List<Size>())
  for picture, depth in depths { by_depth[depth].push(picture) }
  by_depth
}

test "depths, cycles and missing parents" {
  expect depths_of([2, none, 1, 1]) == [2, 0, 1, 1]
  expect depths_of([0]) is none and depths_of([none, 2, 3, 1]) is none
  expect depths_of([none, 2]) is none
}

// Each of four pictures has no parent, one of the four, or one that's missing.
test "every small forest is accepted, with its exact depths" {
  var forests = 0
  for number in 0..6 * 6 * 6 * 6 {
    parents = [1, 6, 36, 216].map(place => Size.of(number / place % 6 - 1))
    depths = depths_of(parents) else continue
    expect depths == parents.map(parent => if parent is some(at) { depths[at] + 1 } else { 0 })
    forests += 1
  }

  expect forests == 125  // That's all of them, by Cayley's formula.
}
