// Finds what's repeated, so that the work for a picture isn't done again for each of its names.
import parallel
import ./picture { Picture }

// Equal keys are in one group. `firsts` has each group's first position, in order, and `group_of`
// has each position's group.
pub data Groups { firsts: List<Size>, group_of: List<Size> }

pub fn group<K: Key + Copy>(keys: [K]) -> Groups {
  claim result.group_of.size == keys.size
  claim every first in result.firsts { first < keys.size }
  claim every at, own in result.group_of {
    own < result.firsts.size and keys[result.firsts[own]] == keys[at]
  }

  var by_key = Map<K, Size>(), firsts = List<Size>(), group_of = List<Size>()
  for at, key in keys {
    invariant group_of.size == at and every first in firsts { first < keys.size }
    invariant every seen, own in by_key { own < firsts.size and keys[firsts[own]] == seen }

    own = by_key.get_or_insert(key, firsts.size)
    if own == firsts.size { firsts.push(at) }
    group_of.push(own)
  }

  Groups { firsts, group_of }
}

// Returns for each picture the position of the first that has the same picture.
pub fn originals(pictures: [read Picture]) -> List<Size> {
  claim result.size == pictures.size
  claim every at, first in result { first < pictures.size and pictures[first] == pictures[at] }

  // A map of pictures would read them all on one core, so it only gets those that a checksum can't
  // tell from an earlier one.
  by_checksum = group(parallel.map(pictures, picture => picture.checksum()))
  guesses = by_checksum.group_of.map(own => by_checksum.firsts[own])
  are_right = parallel.filled_by(pictures.size, at => pictures[guesses[at]] == pictures[at])
  var others = Map<Picture, Size>(), firsts = List<Size>()
  for at, picture in pictures {
    invariant every seen, first in others { first < pictures.size and pictures[first] == seen }
    invariant firsts.size == at and every done, first in firsts {
      first < pictures.size and pictures[first] == pictures[done]
    }

    firsts.push(if are_right[at] { guesses[at] } else { others.get_or_insert(picture, at) })
  }

  firsts
}
