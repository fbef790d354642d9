import ./picture { Picture }
import ./samples { Sketch, Theme, icon, named }

test "each picture gets as many other pictures as were asked for" (
  sketches: List<Sketch>,
  asked: u8,
) {
  count = Size(asked % 12)
  for child, parents in parents_to_try(named(sketches.map(sketch => sketch.picture())), count) {
    expect parents.size == min(count, sketches.size - 1) and Set.of(parents).size == parents.size
    expect parents.all(parent => parent < sketches.size and parent != child)
  }
}

test "among other icons, an icon's own sizes and themes come first" {
  var pictures = List<Picture>(), designs = List<Int>()
  for design in 0..4 {
    for side in [16, 32] {
      for theme in Theme.all {
        pictures.push(icon(side, theme, design))
        designs.push(design)
      }
    }
  }

  for child, parents in parents_to_try(named(pictures), 5) {
    own = parents.filter(parent => designs[parent] == designs[child])
    side = pictures[child].plane.width
    expect own.any(parent => pictures[parent].plane.width == side)
    expect own.any(parent => pictures[parent].plane.width != side)
  }
}
