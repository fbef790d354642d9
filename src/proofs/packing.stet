// Lemmas for the claims in packing.stet.
part of packing

import ../decoding

spec fn are_measured(
  trials: [List<Trial>],
  pictures: [read Picture],
  known: Size,
  to_try: [List<Size>],
) -> Bool {
  every child, own in trials {
    every trial in own {
      is_candidate(to_try, child, trial.parent)
        and body_from(pictures, known, child, trial.parent) == trial.body.value
    }
  }
}

spec fn has_trial(trials: [List<Trial>], child: Int, parent: Size?) -> Bool {
  trials.get(child) is some(own) and any trial in own { trial.parent == parent }
}

spec fn has_link(links: [List<Link>], child: Int, parent: Size?) -> Bool {
  links.get(child) is some(own) and any link in own { link.parent == parent }
}

// The search is given every candidate, at its real cost.
spec fn are_priced(
  links: [List<Link>],
  pictures: [read Picture],
  known: Size,
  to_try: [List<Size>],
) -> Bool {
  links.size == pictures.size and links.size == to_try.size and every child, own in links {
    own.size <= Size.largest()
      and (every link in own { link.cost == cost_from(pictures, known, child, link.parent) })
      and every parent: Size? {
        if is_candidate(to_try, child, parent) { has_link(links, child, parent) }
      }
  }
}

spec fn choice_for(links: [List<Link>], plan: Plan, child: Int) -> Size {
  own = links.get(child) else return 0
  parent = plan.parents.get(child) else return 0
  Size.of(own.find_where(link => link.parent == parent) else 0) else 0
}

// A plan is one of the trees that the search chose among, with parents in place of choices.
proof fn plan_is_a_tree(
  links: [List<Link>],
  pictures: [read Picture],
  known: Size,
  to_try: [List<Size>],
  least: Int,
  plan: Plan,
) {
  require are_priced(links, pictures, known, to_try), tree.no_tree_costs_under(links, least)
  require is_possible(plan, to_try)
  claim least <= plan_cost(plan, pictures, known)

  spec choices = range_list(0, links.size).map(child => choice_for(links, plan, child))
  prove every child, own in links {
    choices[child] < own.size and own[choices[child]].parent == plan.parents[child]
  } by {
    prove has_link(links, child, plan.parents[child])
  }

  spec other = tree.Tree { choices, depths: plan.depths }
  prove tree.is_tree(links, other.choices, other.depths)
  prove every child in 0..links.size {
    tree.chosen(links, choices, child).cost
      == cost_from(pictures, known, child, plan.parents.get(child) else none)
  }

  sum_same(
    range_list(0, links.size),
    child => tree.chosen(links, choices, child).cost,
    child => cost_from(pictures, known, child, plan.parents.get(child) else none),
  )
  prove tree.total_cost(links, other.choices) == plan_cost(plan, pictures, known)
}

proof fn no_plan_costs_under(
  links: [List<Link>],
  pictures: [read Picture],
  known: Size,
  to_try: [List<Size>],
  least: Int,
) {
  require are_priced(links, pictures, known, to_try), tree.no_tree_costs_under(links, least)
  claim every plan: Plan {
    if is_possible(plan, to_try) { least <= plan_cost(plan, pictures, known) }
  } by {
    if is_possible(plan, to_try) { plan_is_a_tree(links, pictures, known, to_try, least, plan) }
  }
}
