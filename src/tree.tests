import random

fn alone(cost: Size) -> Link { Link { parent: none, cost } }
fn from(parent: Size, cost: Size) -> Link { Link { parent, cost } }

// Links may repeat, lead from a picture to itself, or cost more than storing it alone.
fn random_links(count: Size, each_has: Size, costs: Int, seed: u16) -> List<List<Link>> {
  var rng = random.new(seed)
  List.filled_by(count, _ => {
    var own: List<Link> = [alone(costs / 2 + rng.below(costs))]
    for _ in 0..each_has { own.push(from(rng.below(count), rng.below(costs))) }
    own
  })
}

// Returns none if the choices have a cycle.
fn plain_cost(links: [List<Link>], choices: [Size]) -> Int? {
  var sum = 0
  for picture, choice in choices {
    sum += links[picture][choice].cost
    var ancestor = picture, steps = 0
    while links[ancestor][choices[ancestor]].parent is some(parent) {
      (ancestor, steps) = (parent, steps + 1)
      if steps > links.size { return none }
    }
  }

  sum
}

// Tries every way to finish these choices.
fn least_cost(links: [List<Link>], chosen: List<Size>) -> Int? {
  own = links.get(chosen.size) else return plain_cost(links, chosen)
  List
    .filled_by(own.size, choice => least_cost(links, chosen + [choice]))
    .filter_map(cost => cost)
    .min()
}

test "no other choices cost less" (count: u8, has_many_ties: Bool, seed: u16) {
  links = random_links(count % 6, 3, if has_many_ties { 3 } else { 100 }, seed)
  expect plain_cost(links, cheapest(links).choices) == least_cost(links, [])
}

test "two pictures that each want the other are split where it costs least" {
  expect cheapest([[alone(100), from(1, 10)], [alone(50), from(0, 5)]]).choices == [1, 0]
  expect cheapest([[alone(50), from(1, 10)], [alone(50), from(0, 5)]]).choices == [0, 1]
}

test "a link that saves nothing isn't used" {
  expect cheapest([[alone(7)], [alone(5), from(0, 5)]]).choices == [0, 0]
}

test "a large graph, whose cycles nest deeply, gets a tree" (seed: u16) {
  links = random_links(300, 8, 1000, seed)
  expect plain_cost(links, cheapest(links).choices) is not none
}

test "the check refuses a cycle, and evidence that claims too much" {
  links: List<List<Link>> = [[alone(100), from(1, 10)], [alone(50), from(0, 5)]]
  expect tree_of(links, [1, 1]) is none

  groups = edmonds.solve(links).groups
  expect lower_bound(links, groups) == 60
  for index in 0..groups.size {
    var overpriced = copy groups
    overpriced[index].price += 1
    expect lower_bound(links, overpriced) is none
  }

  // No link enters a group that's empty, so its price would be free.
  expect lower_bound(links, groups + [Group { member: 0, price: 1 }]) is none
}
