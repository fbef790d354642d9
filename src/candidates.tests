import ./picture { Picture }
import ./samples { Alias, Sketch, Theme, borrowed, icon }

test "each picture gets as many different pictures as were asked for, besides any copy of itself" (
  sketches: List<Sketch>,
  aliases: List<Alias>,
  asked: u8,
) {
  count = Size(asked % 12)
  pictures = sketches.map(sketch => sketch.picture()) + aliases.map(alias => alias.picture())
  for child, parents in for_resource(borrowed(pictures), count) {
    expect parents.all(parent => parent < pictures.size and parent != child)
    others = parents.map(parent => pictures[parent]).filter(other => other != pictures[child])
    expect others.size == min(count, count_different(pictures) - 1)
    expect count_different(others) == others.size
    expect parents.size - others.size == Int(count > 0 and pictures[..child].has(pictures[child]))
  }
}

test "in a patch, each new picture gets its namesakes, and as many others as were asked for" (
  aliases: List<Alias>,
  sketches: List<Sketch>,
  picks: List<u8>,
  asked: u8,
) {
  (known, count) = (aliases.size, Size(asked % 12))
  var pictures = aliases.map(alias => alias.picture())
  for sketch in sketches { pictures.push_unique(sketch.picture()) }
  given = if known == 0 { List<Size>() } else { picks.first_items(3).map(at => Size(at % known)) }
  given_pictures = given.map(at => pictures[at])
  to_try = for_patch(borrowed(pictures), known, List.filled(pictures.size, given), count)
  expect to_try.size == pictures.size and to_try[..known].all(parents => parents.is_empty())
  for child in known..pictures.size {
    tried = to_try[child].map(parent => pictures[parent])
    expect to_try[child].all(
      parent => parent != child and pictures.find(pictures[parent]) == parent
    )
    expect given_pictures.all(namesake => tried.has(namesake))
    expect count_different(tried) == tried.size
    expect tried.size == min(count_different(given_pictures) + count, count_different(pictures) - 1)
  }
}

fn count_different(pictures: [Picture]) -> Size {
  var different = List<Picture>()
  for each_picture in pictures { different.push_unique(each_picture) }
  different.size
}

test "among other icons, an icon's own sizes and themes come first" {
  var pictures = List<Picture>(), designs = List<Int>()
  for design in 0..4 {
    for side in [16, 32] {
      for theme in Theme.all {
        pictures.push(icon(side, theme, design))
        designs.push(design)
      }
    }
  }

  for child, parents in for_resource(borrowed(pictures), 5) {
    own = parents.filter(parent => designs[parent] == designs[child])
    side = pictures[child].plane.width
    expect own.any(parent => pictures[parent].plane.width == side)
    expect own.any(parent => pictures[parent].plane.width != side)
  }
}
