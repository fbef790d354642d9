// Why the groups' prices are a lower bound on the cost of any tree.
part of tree

spec fn are_nested(groups: [Group]) -> Bool {
  every index, group in groups {
    if group.outer is some(outer) { index < outer < groups.size }
  }
}

spec fn outer_of(groups: [Group], inner: Int) -> Int {
  group = groups.get(inner) else return groups.size
  group.outer else groups.size
}

spec fn price_of(groups: [Group], index: Int) -> Int {
  group = groups.get(index) else return 0
  group.price
}

// Whether `inner` is the group, or is nested in it.
spec fn holds(groups: [Group], group: Int, inner: Int) -> Bool {
  decreases group - inner

  if inner >= group { return inner == group }
  outer = outer_of(groups, inner)
  inner < outer <= group and holds(groups, group, outer)
}

spec fn has_member(groups: [Group], index: Int, picture_count: Int) -> Bool {
  groups.get(index) is some(group)
    and group.member < picture_count
    and holds(groups, index, group.member)
}

spec fn toll(groups: [Group], group: Int, from: Int, to: Int) -> Int {
  if holds(groups, group, to) and not holds(groups, group, from) {
    price_of(groups, group)
  } else {
    0
  }
}

spec fn tolls(groups: [Group], from: Int, to: Int) -> Int {
  range_list(0, groups.size).sum(group => toll(groups, group, from, to))
}

spec fn source_of(groups: [Group], link: Link) -> Int { link.parent else groups.size }

spec fn covers_tolls(groups: [Group], own: [Link], picture: Int) -> Bool {
  every link in own { tolls(groups, source_of(groups, link), picture) <= link.cost }
}

proof fn no_tolls_within(groups: [Group], at: Int) { claim tolls(groups, at, at) == 0 }

proof fn climbing_to(groups: [Group], from: Int, to: Int) {
  require are_nested(groups), 0 <= to < from <= groups.size
  claim tolls(groups, from, to) == price_of(groups, to) + tolls(groups, from, outer_of(groups, to))

  sum_differs_at(
    range_list(0, groups.size),
    to,
    group => toll(groups, group, from, to),
    group => toll(groups, group, from, outer_of(groups, to)),
  )
}

proof fn climbing_from(groups: [Group], from: Int, to: Int) {
  require are_nested(groups), 0 <= from < to <= groups.size
  claim tolls(groups, from, to) == tolls(groups, outer_of(groups, from), to)
}

// What one picture's chosen link pays to one group.
spec fn payment(
  links: [List<Link>],
  groups: [Group],
  choices: [Size],
  picture: Int,
  group: Int,
) -> Int {
  claim result >= 0

  toll(groups, group, source_of(groups, chosen(links, choices, picture)), picture)
}

spec fn paid_by(links: [List<Link>], groups: [Group], choices: [Size], picture: Int) -> Int {
  range_list(0, groups.size).sum(group => payment(links, groups, choices, picture, group))
}

spec fn paid_to(links: [List<Link>], groups: [Group], choices: [Size], group: Int) -> Int {
  range_list(0, links.size).sum(picture => payment(links, groups, choices, picture, group))
}

// Going up from a picture in a group, some link has to leave the group.
proof fn tree_enters(links: [List<Link>], groups: [Group], tree: Tree, group: Int, picture: Int) {
  require is_tree(links, tree.choices, tree.depths), 0 <= group < groups.size
  require 0 <= picture < links.size, holds(groups, group, picture)
  claim paid_to(links, groups, tree.choices, group) >= price_of(groups, group)
  decreases tree.depths[picture]

  if chosen(links, tree.choices, picture).parent is some(parent) and holds(groups, group, parent) {
    tree_enters(links, groups, tree, group, parent)
  } else {
    term_is_within_sum(
      range_list(0, links.size),
      picture,
      other => payment(links, groups, tree.choices, other, group),
    )
  }
}

proof fn term_is_within_sum(items: [Int], at: Int, term: fn(Int) -> Int) {
  require 0 <= at < items.size, every item in items { term(item) >= 0 }
  claim term(items[at]) <= items.sum(term)
}

spec fn is_evidence(links: [List<Link>], groups: [Group]) -> Bool {
  (every index in 0..groups.size { has_member(groups, index, links.size) })
    and every picture in 0..links.size { covers_tolls(groups, links[picture], picture) }
}

proof fn tolls_bound_tree(links: [List<Link>], groups: [Group], tree: Tree) {
  require is_evidence(links, groups), is_tree(links, tree.choices, tree.depths)
  claim groups.sum(group => Int(group.price)) <= total_cost(links, tree.choices)

  spec (pictures, indexes) = (range_list(0, links.size), range_list(0, groups.size))
  prove every index in 0..groups.size {
    price_of(groups, index) <= paid_to(links, groups, tree.choices, index)
  } by {
    tree_enters(links, groups, tree, index, groups[index].member)
  }

  prove every picture in 0..links.size {
    paid_by(links, groups, tree.choices, picture) <= chosen(links, tree.choices, picture).cost
  }

  prove groups.sum(group => Int(group.price)) == indexes.sum(index => price_of(groups, index))

  // Each group is paid its price, so all of them together are.
  sum_le(
    indexes,
    index => price_of(groups, index),
    index => paid_to(links, groups, tree.choices, index),
  )
  sum_by_rows_or_columns(
    pictures,
    indexes,
    (picture, index) => payment(links, groups, tree.choices, picture, index),
    picture => paid_by(links, groups, tree.choices, picture),
    index => paid_to(links, groups, tree.choices, index),
  )

  // So the prices are at most what the groups are paid, which is what the pictures pay, which is at
  // most what their links cost.
  sum_le(
    pictures,
    picture => paid_by(links, groups, tree.choices, picture),
    picture => chosen(links, tree.choices, picture).cost,
  )
}

proof fn tolls_bound_all_trees(links: [List<Link>], groups: [Group]) {
  require is_evidence(links, groups)
  claim no_tree_costs_under(links, groups.sum(group => Int(group.price)))

  prove every other: Tree {
    if is_tree(links, other.choices, other.depths) {
      groups.sum(group => Int(group.price)) <= total_cost(links, other.choices)
    }
  } by {
    if is_tree(links, other.choices, other.depths) { tolls_bound_tree(links, groups, other) }
  }
}

// Storing one picture alone leaves a tree, which can't be cheaper than the cheapest.
proof fn alone_is_no_cheaper(links: [List<Link>], tree: Tree, picture: Int) {
  require is_tree(links, tree.choices, tree.depths)
  require no_tree_costs_under(links, total_cost(links, tree.choices))
  require 0 <= picture < links.size, links[picture].size > 0, links[picture][0].parent is none
  claim links[picture][tree.choices[picture]].cost <= links[picture][0].cost

  spec other = Tree { choices: tree.choices.with_item_at(picture, 0), depths: tree.depths }
  sum_differs_at(
    range_list(0, links.size),
    picture,
    at => chosen(links, tree.choices, at).cost,
    at => chosen(links, other.choices, at).cost,
  )
}
