// The rules about cost in a resource and in a patch. They're stated by what the coder gives for
// each link, and know nothing of how the links are measured or searched. A patch's reader already
// has the first `known` pictures, so those need no body.
part of packing

// Each entry is its picture, coded alone or from one of the parents `to_try`, and no tree of those
// links would cost less.
pub spec fn are_cheapest(
  entries: [Entry],
  pictures: [read Picture],
  known: Size,
  to_try: [List<Size>],
) -> Bool {
  entries.size == pictures.size
    and (every at, entry in entries {
      is_candidate(to_try, at, entry.parent)
        and body_from(pictures, known, at, entry.parent) == entry.body
    })
    and every other: Plan {
      if is_possible(other, to_try) {
        resource.total_cost(entries) <= plan_cost(other, pictures, known)
      }
    }
}

pub spec fn none_costs_more_than_alone(
  entries: [Entry],
  pictures: [read Picture],
  known: Size,
) -> Bool {
  every at, entry in entries {
    resource.stored_size(entry.parent, entry.body.size) <= cost_from(pictures, known, at, none)
  }
}

// A parent for each picture, with depths to show that there's no cycle.
pub data Plan { parents: List<Size?>, depths: List<Size> }

spec fn is_possible(plan: Plan, to_try: [List<Size>]) -> Bool {
  plan.parents.size == to_try.size
    and ancestry.descends(plan.parents, plan.depths)
    and every at, parent in plan.parents { is_candidate(to_try, at, parent) }
}

spec fn is_candidate(to_try: [List<Size>], child: Int, parent: Size?) -> Bool {
  own = to_try.get(child) else return false
  position = parent else return true
  own.has(position)
}

spec fn plan_cost(plan: Plan, pictures: [read Picture], known: Size) -> Int {
  range_list(0, pictures.size)
    .sum(at => cost_from(pictures, known, at, plan.parents.get(at) else none))
}

spec fn cost_from(pictures: [read Picture], known: Size, child: Int, parent: Size?) -> Int {
  body = body_from(pictures, known, child, parent) else return 0
  resource.stored_size(parent, body.size)
}

spec fn body_from(pictures: [read Picture], known: Size, child: Int, parent: Size?) -> List<u8>? {
  if child < known { return [] }
  picture = try pictures.get(child)
  position = parent else return encoding_of(picture, none)
  encoding_of(picture, try pictures.get(position))
}

// Only claims call this. It's optional since the coder isn't proved to return.
fn encoding_of(picture: Picture, parent: read Picture?) -> List<u8>? {
  codec.encode(picture, parent)
}
