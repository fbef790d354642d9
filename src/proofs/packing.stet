// Lemmas for the claims in packing.stet.
part of packing

import ../decoding

spec fn are_measured(
  trials: [List<Trial>],
  icons: [Icon],
  known: Size,
  to_try: [List<Size>],
) -> Bool {
  every child, own in trials {
    every trial in own {
      is_candidate(to_try, child, trial.parent)
        and body_from(icons, known, child, trial.parent) == trial.body.value
    }
  }
}

spec fn has_trial(trials: [List<Trial>], child: Int, parent: Size?) -> Bool {
  trials.get(child) is some(own) and any trial in own { trial.parent == parent }
}

spec fn has_link(links: [List<Link>], child: Int, parent: Size?) -> Bool {
  links.get(child) is some(own) and any link in own { link.parent == parent }
}

// The search is given every candidate, at its real cost.
spec fn are_priced(links: [List<Link>], icons: [Icon], known: Size, to_try: [List<Size>]) -> Bool {
  links.size == icons.size and links.size == to_try.size and every child, own in links {
    own.size <= Size.largest()
      and (every link in own { link.cost == cost_from(icons, known, child, link.parent) })
      and every parent: Size? {
        if is_candidate(to_try, child, parent) { has_link(links, child, parent) }
      }
  }
}

spec fn choice_for(links: [List<Link>], plan: Plan, child: Int) -> Size {
  own = links.get(child) else return 0
  parent = plan.parents.get(child) else return 0
  Size.of(own.find_where(link => link.parent == parent) else 0) else 0
}

// A plan is one of the trees that the search chose among, with parents in place of choices.
proof fn plan_is_a_tree(
  links: [List<Link>],
  icons: [Icon],
  known: Size,
  to_try: [List<Size>],
  least: Int,
  plan: Plan,
) {
  require are_priced(links, icons, known, to_try), tree.no_tree_costs_under(links, least)
  require is_possible(plan, to_try)
  claim least <= plan_cost(plan, icons, known)

  spec choices = range_list(0, links.size).map(child => choice_for(links, plan, child))
  prove every child, own in links {
    choices[child] < own.size and own[choices[child]].parent == plan.parents[child]
  } by {
    prove has_link(links, child, plan.parents[child])
  }

  spec other = tree.Tree { choices, depths: plan.depths }
  prove tree.is_tree(links, other.choices, other.depths)
  prove every child in 0..links.size {
    tree.chosen(links, choices, child).cost
      == cost_from(icons, known, child, plan.parents.get(child) else none)
  }

  sum_same(
    range_list(0, links.size),
    child => tree.chosen(links, choices, child).cost,
    child => cost_from(icons, known, child, plan.parents.get(child) else none),
  )
  prove tree.total_cost(links, other.choices) == plan_cost(plan, icons, known)
}

proof fn no_plan_costs_under(
  links: [List<Link>],
  icons: [Icon],
  known: Size,
  to_try: [List<Size>],
  least: Int,
) {
  require are_priced(links, icons, known, to_try), tree.no_tree_costs_under(links, least)
  claim every plan: Plan {
    if is_possible(plan, to_try) { least <= plan_cost(plan, icons, known) }
  } by {
    if is_possible(plan, to_try) { plan_is_a_tree(links, icons, known, to_try, least, plan) }
  }
}

spec fn pooled(pool: [Icon], numbers: [Size], at: Int) -> Picture? {
  (try pool.get(try numbers.get(at))).picture
}

// The entry decodes to its own picture in the pool, if it's given its parent's.
spec fn link_holds(stored: Resource, pool: [Icon], numbers: [Size], at: Int) -> Bool {
  entry = stored.entries.get(at) else return false
  own = pooled(pool, numbers, at) else return false
  parent = entry.parent else return decoding.decoding_of(entry, none) == own
  pooled(pool, numbers, parent) is some(source) and decoding.decoding_of(entry, source) == own
}

proof fn links_add_up(stored: Resource, pool: [Icon], numbers: [Size], at: Int) {
  require 0 <= at < stored.entries.size
  require every other in 0..stored.entries.size { link_holds(stored, pool, numbers, other) }
  claim decoding.picture_at(stored, at) == pooled(pool, numbers, at)
  decreases stored.depths[at]

  if stored.entries[at].parent is some(parent) { links_add_up(stored, pool, numbers, parent) }
}
