// Finds what's repeated, so that the work for a picture isn't done again for each of its names.
import parallel
import ./picture { Picture }

// Equal keys are in one group. `firsts` has each group's first position, in order, and `group_of`
// has each position's group.
pub data Groups { firsts: List<Size>, group_of: List<Size> }

// The first position in the same group.
pub fn Groups.first_of(self, at: Int) -> Size { @firsts[@group_of[at]] }

// Each item equals the first of its group, though equal items may be in different groups.
pub spec fn join_only_equals<T: Exact>(groups: Groups, items: [T]) -> Bool {
  groups.group_of.size == items.size
    and (every first in groups.firsts { first < items.size })
    and every at, own in groups.group_of {
      own < groups.firsts.size and items[groups.firsts[own]] == items[at]
    }
}

// The first of each item's group is the first item that equals it.
pub spec fn are_groups_of<T: Exact>(groups: Groups, items: [T]) -> Bool {
  join_only_equals(groups, items) and every first in groups.firsts {
    every earlier in 0..first { items[earlier] != items[first] }
  }
}

pub fn group<K: Key + Copy>(keys: [K]) -> Groups {
  claim are_groups_of(result, keys)

  var by_key = Map<K, Size>(), firsts = List<Size>(), group_of = List<Size>()
  for at, key in keys {
    invariant every seen, own in by_key { own < firsts.size and keys[firsts[own]] == seen }
    invariant every done in 0..at { by_key.has(keys[done]) }

    own = by_key.get_or_insert(key, firsts.size)
    if own == firsts.size { firsts.push(at) }
    group_of.push(own)
  }

  Groups { firsts, group_of }
}

// Groups the pictures that are copies of each other. The first of a group is its original.
pub fn copies(pictures: [read Picture]) -> Groups {
  claim are_groups_of(result, pictures)

  // `group(pictures)` would read them all on one core. So a key only has the picture itself if that
  // differs from the first with its checksum.
  by_checksum = group(parallel.map(pictures, picture => picture.checksum()))
  group(parallel.filled_by(pictures.size, at => {
    guess = by_checksum.first_of(at)
    other: read Picture? = if guess == at or pictures[guess] == pictures[at] {
      none
    } else {
      pictures[at]
    }

    (guess, other)
  }))
}
