// Rules that the claims in delta.stet use.
part of delta

spec fn are_found(icons: [Icon], pool: Pool) -> Bool {
  pool.numbers.size == icons.size and every at, number in pool.numbers {
    number < pool.pictures.size and pool.pictures[number] == icons[at].picture
  }
}

spec fn are_all_new(pictures: [read Picture], known: Size) -> Bool {
  every at in known..pictures.size {
    every earlier in 0..at { pictures[earlier] != pictures[at] }
  }
}

spec fn are_children(children: [List<Size>], carried: [Entry], known: Size) -> Bool {
  children.size == carried.size and every parent, own in children {
    every child in own {
      child < carried.size and carried[child].parent is some(number) and number == known + parent
    }
  }
}

spec fn is_in_range(wanted: Layout, pictures: [read Picture]) -> Bool {
  pictures.size == wanted.slots.size and every slot in wanted.slots {
    if slot.parent is some(parent) { parent < pictures.size }
  }
}
