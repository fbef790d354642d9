import ./picture { Picture }
import ./samples { Alias, Sketch, Theme, icon, named }

test "each picture gets as many different pictures as were asked for, besides any copy of itself" (
  sketches: List<Sketch>,
  aliases: List<Alias>,
  asked: u8,
) {
  count = Size(asked % 12)
  pictures = sketches.map(sketch => sketch.picture()) + aliases.map(alias => alias.picture())
  for child, parents in parents_to_try(named(pictures), count) {
    expect parents.all(parent => parent < pictures.size and parent != child)
    others = parents.map(parent => pictures[parent]).filter(other => other != pictures[child])
    expect others.size == min(count, count_different(pictures) - 1)
    expect count_different(others) == others.size
    expect parents.size - others.size == Int(count > 0 and pictures[..child].has(pictures[child]))
  }
}

fn count_different(pictures: [Picture]) -> Size {
  var different = List<Picture>()
  for each_picture in pictures { different.push_unique(each_picture) }
  different.size
}

test "among other icons, an icon's own sizes and themes come first" {
  var pictures = List<Picture>(), designs = List<Int>()
  for design in 0..4 {
    for side in [16, 32] {
      for theme in Theme.all {
        pictures.push(icon(side, theme, design))
        designs.push(design)
      }
    }
  }

  for child, parents in parents_to_try(named(pictures), 5) {
    own = parents.filter(parent => designs[parent] == designs[child])
    side = pictures[child].plane.width
    expect own.any(parent => pictures[parent].plane.width == side)
    expect own.any(parent => pictures[parent].plane.width != side)
  }
}
