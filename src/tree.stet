// Chooses the cheapest tree of dependencies.
//
// Pictures are numbered from 0. `links[picture]` lists the ways to store that picture, and a choice
// is a position in that list.
import ./edmonds

// A way to store a picture: from a parent, or alone if there's none.
pub data Link { parent: Size?, cost: Size }

// Returns a choice for each picture. Each picture's first link has to store it alone.
pub fn cheapest(links: [List<Link>]) -> List<Size> {
  require every own in links { own.size > 0 and own[0].parent is none }

  edmonds.solve(links).choices
}
