// Rules that the claims in delta.stet use.
part of delta

spec fn are_found(icons: [Icon], pool: [Icon], numbers: [Size]) -> Bool {
  numbers.size == icons.size and every at, number in numbers {
    number < pool.size and pool[number].picture == icons[at].picture
  }
}

spec fn are_all_new(pool: [Icon], known: Size) -> Bool {
  every at in known..pool.size {
    every earlier in 0..at { pool[earlier].picture != pool[at].picture }
  }
}

spec fn leads_into(positions: Map<Picture, Size>, pool: [Icon]) -> Bool {
  every picture, at in positions { at < pool.size and pool[at].picture == picture }
}

spec fn are_children(children: [List<Size>], carried: [Entry], known: Size) -> Bool {
  children.size == carried.size and every parent, own in children {
    every child in own {
      child < carried.size and carried[child].parent is some(number) and number == known + parent
    }
  }
}

// Its parent is none, an old icon or a picture that has been decoded.
spec fn is_ready(entry: Entry, known: Size, pictures: [Picture?]) -> Bool {
  parent = entry.parent else return true
  parent < known or (parent - known < pictures.size and pictures[parent - known] is not none)
}

spec fn is_in_range(wanted: Layout, pool: [Icon]) -> Bool {
  every slot in wanted.slots {
    slot.picture < pool.size and if slot.parent is some(parent) { parent < wanted.slots.size }
  }
}
