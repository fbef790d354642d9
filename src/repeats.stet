// Finds what's repeated, so that the work for a picture isn't done again for each of its names.
import parallel
import ./picture { Icon, Picture }

// Equal keys are in one group. `firsts` has each group's first position, in order, and `group_of`
// has each position's group.
pub data Groups { firsts: List<Size>, group_of: List<Size> }

pub fn group<K: Key + Copy>(keys: [K]) -> Groups {
  claim result.group_of.size == keys.size
  claim every first in result.firsts { first < keys.size }
  claim every at, own in result.group_of {
    own < result.firsts.size and keys[result.firsts[own]] == keys[at]
  }

  var by_key = Map<K, Size>(), firsts = List<Size>(), group_of = List<Size>()
  for at, key in keys {
    invariant group_of.size == at and every first in firsts { first < keys.size }
    invariant every seen, own in by_key { own < firsts.size and keys[firsts[own]] == seen }

    own = by_key.get_or_insert(key, firsts.size)
    if own == firsts.size { firsts.push(at) }
    group_of.push(own)
  }

  Groups { firsts, group_of }
}

// Returns for each icon the position of the first that has the same picture.
pub fn originals(icons: [Icon]) -> List<Size> {
  claim result.size == icons.size
  claim every at, first in result {
    first < icons.size and icons[first].picture == icons[at].picture
  }

  // A map of pictures would read them all on one core, so it only gets those that a checksum can't
  // tell from an earlier one.
  by_checksum = group(parallel.map(icons, icon => icon.picture.checksum()))
  guesses = by_checksum.group_of.map(own => by_checksum.firsts[own])
  are_right = parallel.filled_by(icons.size, at => icons[guesses[at]].picture == icons[at].picture)
  var others = Map<Picture, Size>(), firsts = List<Size>()
  for at, icon in icons {
    invariant every seen, first in others { first < icons.size and icons[first].picture == seen }
    invariant firsts.size == at and every done, first in firsts {
      first < icons.size and icons[first].picture == icons[done].picture
    }

    firsts.push(if are_right[at] { guesses[at] } else { others.get_or_insert(icon.picture, at) })
  }

  firsts
}
