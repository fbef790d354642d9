// Chooses the cheapest tree of dependencies.
//
// Pictures are numbered from 0. `links[picture]` lists the ways to store that picture, and a choice
// is a position in that list.
//
// The search isn't proved. It returns evidence for its answer, and the check of that is proved.
part proofs/tree

import ./ancestry
import ./edmonds { Group }

// A way to store a picture: from a parent, or alone if there's none.
pub data Link { parent: Size?, cost: Size }

pub data Tree { choices: List<Size>, depths: List<Size> }

// Each picture has one of its own links, and is deeper than its parent, so there's no cycle.
pub spec fn is_tree(links: [List<Link>], choices: [Size], depths: [Size]) -> Bool {
  choices.size == links.size and depths.size == links.size and every picture in 0..links.size {
    choices[picture] < links[picture].size
      and if links[picture][choices[picture]].parent is some(parent) {
        parent < links.size and depths[parent] < depths[picture]
      }
  }
}

pub spec fn chosen(links: [List<Link>], choices: [Size], picture: Int) -> Link {
  own = links.get(picture) else return Link { parent: none, cost: 0 }
  choice = choices.get(picture) else return Link { parent: none, cost: 0 }
  own.get(choice) else Link { parent: none, cost: 0 }
}

pub spec fn total_cost(links: [List<Link>], choices: [Size]) -> Int {
  range_list(0, links.size).sum(picture => chosen(links, choices, picture).cost)
}

pub spec fn no_tree_costs_under(links: [List<Link>], amount: Int) -> Bool {
  every other: Tree {
    if is_tree(links, other.choices, other.depths) { amount <= total_cost(links, other.choices) }
  }
}

// Each picture's first link has to store it alone.
pub fn cheapest(links: [List<Link>]) -> Tree {
  require every own in links { own.size > 0 and own[0].parent is none }
  claim is_tree(links, result.choices, result.depths)
  claim no_tree_costs_under(links, total_cost(links, result.choices))

  // No picture pays for the savings of the others.
  claim every picture, own in links { own[result.choices[picture]].cost <= own[0].cost }

  solution = edmonds.solve(links)
  tree = tree_of(links, solution.choices) else panic("the search chose a cycle")
  if lower_bound(links, solution.groups) != cost_of(links, tree.choices) {
    panic("the search's tree may not be the cheapest")
  }

  prove every picture in 0..links.size {
    links[picture][tree.choices[picture]].cost <= links[picture][0].cost
  } by {
    alone_is_no_cheaper(links, tree, picture)
  }

  tree
}

fn tree_of(links: [List<Link>], choices: [Size]) -> Tree? {
  claim if result is some(tree) { is_tree(links, tree.choices, tree.depths) }

  if choices.size != links.size { return none }
  parents = List.filled_by(links.size, picture => links[picture][choices[picture]].parent)
  Tree { choices, depths: try ancestry.depths_of(parents) }
}

fn cost_of(links: [List<Link>], choices: [Size]) -> Int {
  claim result == total_cost(links, choices)

  var cost = 0
  for picture in 0..links.size { cost += links[picture][choices[picture]].cost }

  cost
}

// Think of a group's price as a toll on the links that enter it from outside. Any tree has to enter
// every group, so it pays every toll. If no link costs less than its tolls, then no tree costs less
// than all the tolls together. Returns that sum, or none if the groups don't show it.
fn lower_bound(links: [List<Link>], groups: [Group]) -> Int? {
  claim if result is some(bound) { no_tree_costs_under(links, bound) }

  if groups.size < links.size { return none }
  for index, group in groups {
    if group.outer is some(outer) and not (index < outer < groups.size) { return none }
  }

  for index, group in groups {
    invariant every done in 0..index { has_member(groups, done, links.size) }

    if group.member >= links.size or not is_inside(groups, index, group.member) { return none }
  }

  for picture, own in links {
    if not check_tolls(groups, own, picture) { return none }
  }

  bound = groups.sum(group => Int(group.price))
  prove no_tree_costs_under(links, bound) by { tolls_bound_all_trees(links, groups) }
  bound
}

fn check_tolls(groups: [Group], own: [Link], picture: Size) -> Bool {
  proved require are_nested(groups), picture < groups.size
  claim if result { covers_tolls(groups, own, picture) }

  for link in own {
    source = link.parent else groups.size
    if source > groups.size or link.cost < tolls_between(groups, source, picture) { return false }
  }

  true
}

fn is_inside(groups: [Group], group: Size, picture: Size) -> Bool {
  proved require are_nested(groups), group < groups.size
  claim result == holds(groups, group, picture)

  var inner = picture
  while inner < group { inner = groups[inner].outer else groups.size }

  inner == group
}

// Climbs from both ends of a link until they meet. `groups.size` stands for the outside of them
// all.
fn tolls_between(groups: [Group], source: Size, picture: Size) -> Int {
  proved require are_nested(groups), source <= groups.size, picture <= groups.size
  claim result == tolls(groups, source, picture)

  var from = source, to = picture, paid = 0
  while from != to {
    invariant paid + tolls(groups, from, to) == tolls(groups, source, picture)

    if to < from {
      proof climbing_to(groups, from, to)
      paid += groups[to].price
      to = groups[to].outer else groups.size
    } else {
      proof climbing_from(groups, from, to)
      from = groups[from].outer else groups.size
    }
  }

  proof no_tolls_within(groups, to)
  paid
}
