// Finds a cheapest tree by the method of Chu, Liu and Edmonds, with Tarjan's heaps.
//
// Each picture starts as a group of its own. A group takes the cheapest link that enters it, and
// that price is taken off all its other links. If those links close a cycle, the groups on it
// merge, and the new group needs a link in its turn.
import ./tree { Link }

// Groups nest, and `outer` is the later one that this was merged into. `member` is any picture in
// it.
pub data Group { member: Size, outer: Size? = none, price: Size = 0 }

// The first groups are the pictures themselves, in order.
pub data Solution { choices: List<Size>, groups: List<Group> }

// A link in a group's heap. What's left to pay for it is `key`, less the group's `discount`.
data Offer { key: Int, picture: Size, choice: Size }

type Progress = waiting | on_path | rooted

data Node {
  offers: Heap<Offer>,
  discount: Int = 0,
  taken: Offer? = none,
  progress: Progress = :waiting,
  shortcut: Size,  // A group that holds this one, or itself if it's outermost.
}

data Search { groups: List<Group>, nodes: List<Node> }

// A tie goes to the earlier choice, so a picture is left alone if a link saves nothing.
fn is_before(a: Offer, b: Offer) -> Bool {
  (a.key, a.choice, a.picture) < (b.key, b.choice, b.picture)
}

pub fn solve(links: [List<Link>]) -> Solution {
  var search = Search { groups: [], nodes: [] }
  for picture, own in links {
    var offers = Heap<Offer>()
    for choice, link in own {
      offers.push(Offer { key: link.cost, picture, choice }, is_before)
    }

    search.groups.push(Group { member: picture })
    search.nodes.push(Node { offers, shortcut: picture })
  }

  for picture in 0..links.size { search.follow_from(picture, links) }
  Solution { choices: search.choices(links.size), groups: search.groups }
}

// Follows cheapest links backward from a picture, until they reach one that's stored alone.
fn Search.follow_from(edit self, picture: Size, links: [List<Link>]) {
  var path = List<Size>(), group = @outermost(picture)
  while @nodes[group].progress is not :rooted {
    if @nodes[group].progress is :on_path {
      start = path.find_last(group) else panic("a group that's marked is on the path")
      group = @merge(path.split_off(start))
    }

    @nodes[group].progress = :on_path
    path.push(group)
    parent = @take_cheapest(group, links) else break
    group = @outermost(parent)
  }

  for passed in path { @nodes[passed].progress = :rooted }
}

// Takes the cheapest link that enters the group from outside, and returns its parent.
fn Search.take_cheapest(edit self, group: Size, links: [List<Link>]) -> Size? {
  loop {
    offer = @nodes[group].offers.pop(is_before) else panic("any picture can be stored alone")
    parent = links[offer.picture][offer.choice].parent
    if parent is some(source) and @outermost(source) == group { continue }
    edit node = @nodes[group]
    @groups[group].price = offer.key - node.discount
    node.discount = offer.key
    node.taken = offer
    return parent
  }
}

// The largest heap takes in the others, so that no offer moves more than log n times.
fn Search.merge(edit self, cycle: [Size]) -> Size {
  merged = @groups.size
  largest = cycle.max_by(group => @nodes[group].offers.size) else panic("a cycle has groups")
  var offers = replace(edit @nodes[largest].offers, Heap())
  discount = @nodes[largest].discount
  for group in cycle {
    edit node = @nodes[group]
    for offer in node.offers.unordered() {
      offers.push(Offer { ..offer, key: offer.key - node.discount + discount }, is_before)
    }

    node.offers = Heap()
    node.shortcut = merged
    @groups[group].outer = merged
  }

  @groups.push(Group { member: @groups[largest].member })
  @nodes.push(Node { offers, discount, shortcut: merged })
  merged
}

fn Search.outermost(edit self, picture: Size) -> Size {
  var group = picture
  while @nodes[group].shortcut != group {
    next = @nodes[@nodes[group].shortcut].shortcut
    @nodes[group].shortcut = next
    group = next
  }

  group
}

// Works from the outside in. A group's link also enters the inner groups that hold its picture, so
// those give up their own links, which opens each cycle.
fn Search.choices(self, picture_count: Size) -> List<Size> {
  var choices = List.filled(picture_count, Size(0)), is_entered = List.filled(@groups.size, false)
  for group, node in reverse @nodes {
    if is_entered[group] { continue }
    offer = node.taken else panic("every group has taken a link")
    choices[offer.picture] = offer.choice
    var inner = offer.picture
    while inner != group {
      is_entered[inner] = true
      inner = @groups[inner].outer else panic("a group holds the picture that its link enters")
    }
  }

  choices
}
