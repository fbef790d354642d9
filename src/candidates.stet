// Picks the links that are worth measuring. It goes by how pictures look, so names don't matter.
import parallel
import ./picture { Picture, Pixel, Plane, alpha, blue, green, red, sample }
import ./repeats { Groups }
import ./scale

const thumbnail_side = 8
const cells = thumbnail_side * thumbnail_side

// `look` is a thumbnail. `outline` says only where the picture is solid and where its edges are,
// which its other themes share.
data Likeness { width: Int, height: Int, look: [u8; 4 * cells], outline: [u8; 2 * cells] }

// The kinds of parent. They take turns, so that many of one kind can't crowd out the others.
table Kind {
  larger
  same_outline
  same_look
  smaller
}

const turns: [Kind; 8] = [
  :larger,
  :same_outline,
  :same_look,
  :larger,
  :smaller,
  :same_outline,
  :larger,
  :same_look,
]

data Match { distance: Int, picture: Size }

// The pictures to pick from. Copies count as one, so `likenesses` has one for each group of them.
data Gallery { copies: Groups, likenesses: List<Likeness> }

// Returns each picture's possible parents: `count` that differ from it and from each other, or all
// of those if there aren't that many. Unless `count` is 0, a copy also gets its original.
pub fn for_resource(pictures: [read Picture], count: Size) -> List<List<Size>> {
  gallery = Gallery.of(pictures)
  picked = parallel.map(gallery.copies.firsts, original => gallery.parents_for(original, [], count))
  List.filled_by(pictures.size, child => {
    original = gallery.copies.first_of(child)
    var parents = copy picked[gallery.copies.group_of[child]]
    if count > 0 and child != original { parents.insert(0, original) }
    parents
  })
}

// Returns the possible parents for a patch, whose reader has the first `known` pictures. Those get
// none. Each of the others, which mustn't be a copy, gets its `namesakes` and `count` more
// pictures, or all if there aren't that many.
pub fn for_patch(
  pictures: [read Picture],
  known: Size,
  namesakes: [List<Size>],
  count: Size,
) -> List<List<Size>> {
  gallery = Gallery.of(pictures)
  parallel.filled_by(pictures.size, child => {
    if child < known { List<Size>() } else { gallery.parents_for(child, namesakes[child], count) }
  })
}

fn Gallery.of(pictures: [read Picture]) -> Gallery {
  copies = repeats.copies(pictures)
  likenesses = parallel.map(copies.firsts, original => likeness_of(pictures[original].plane))
  Gallery { copies, likenesses }
}

// Returns the `given` pictures and `count` look-alikes, each as its original. No cheaper tree is
// lost by that, since an original predicts as well as its copies, and its number is no longer.
fn Gallery.parents_for(self, child: Size, given: [Size], count: Size) -> List<Size> {
  groups = Set.of(given.map(at => @copies.group_of[at]))
  picked = pick(@likenesses, @copies.group_of[child], groups.size + count, groups)
  picked.map(group => @copies.firsts[group])
}

fn likeness_of(plane: Plane) -> Likeness {
  var look = [u8(0); 4 * cells], solid = [0; cells], edges = [0; cells]
  for cell, pixel in scale.resized(plane, thumbnail_side, thumbnail_side).pixels {
    opacity = sample(pixel, alpha)
    for channel in [red, green, blue] {
      look[4 * cell + channel] = u8(Int(sample(pixel, channel)) * opacity / 255)
    }

    look[4 * cell + alpha] = opacity
    solid[cell] = opacity
  }

  for y in 1..plane.height {
    first_cell = y * thumbnail_side / plane.height * thumbnail_side
    (above, row) = (plane.pixels.chunk(y - 1, plane.width), plane.pixels.chunk(y, plane.width))
    for x in 1..plane.width {
      if row[x] == row[x - 1] and row[x] == above[x] { continue }
      edges[first_cell + x * thumbnail_side / plane.width] += contrast(row[x], row[x - 1])
        + contrast(row[x], above[x])
    }
  }

  var outline = [u8(0); 2 * cells]
  stretch(solid, edit outline[..cells])
  stretch(edges, edit outline[cells..])
  Likeness { width: plane.width, height: plane.height, look, outline }
}

// How much two pixels differ in color, as far as both of them show.
fn contrast(a: Pixel, b: Pixel) -> Int {
  difference =
    [red, green, blue].sum(channel => (Int(sample(a, channel)) - sample(b, channel)).abs())
  difference * min(sample(a, alpha), sample(b, alpha))
}

// Scales the levels so that the highest is 255, since a theme may fade them all.
fn stretch(levels: [Int], edit stretched: [u8]) {
  highest = levels.max() else return
  if highest == 0 { return }
  for cell, level in levels { stretched[cell] = u8(level * 255 / highest) }
}

// Returns up to `count` pictures of each kind, with the most alike first.
simd fn nearest(likenesses: [Likeness], child: Size, count: Size) -> List<List<Match>> {
  var best = List.filled(Kind.all.size, List<Match>())
  own = likenesses[child]
  for picture, other in likenesses {
    if picture == child { continue }
    by_look = Match { distance: distance(own.look, other.look), picture }
    if other.width == own.width and other.height == own.height {
      by_outline = Match { distance: distance(own.outline, other.outline), picture }
      keep_if_near(edit best[Int(Kind.same_outline)], by_outline, count)
      keep_if_near(edit best[Int(Kind.same_look)], by_look, count)
    } else {
      kind: Kind = if other.width * other.height > own.width * own.height {
        :larger
      } else {
        :smaller
      }

      keep_if_near(edit best[Int(kind)], by_look, count)
    }
  }

  best
}

inline fn distance<n>(a: [u8; n], b: [u8; n]) -> Int {
  var sum: u32 = 0
  for i in 0..n { sum = sum +% u32(max(a[i], b[i]) - min(a[i], b[i])) }
  sum
}

inline fn keep_if_near(edit best: List<Match>, found: Match, count: Size) {
  if best.size == count {
    if best.last() is not some(worst) or worst.distance <= found.distance { return }
    _ = best.pop()
  }

  best.insert(best.partition_point(kept => kept.distance <= found.distance), found)
}

// Adds look-alikes to `parents` until there are `count`.
fn pick(likenesses: [Likeness], child: Size, count: Size, take parents: Set<Size>) -> List<Size> {
  best = nearest(likenesses, child, count)
  var used = List.filled(best.size, 0)
  loop {
    before = parents.size
    for kind in turns {
      edit next = used[Int(kind)]
      while parents.size < count and best[Int(kind)].get(next) is some(found) {
        next += 1
        if parents.add(found.picture) { break }
      }
    }

    if parents.size == before { return parents.keys() }
  }
}
