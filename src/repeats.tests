import ./samples { Alias, borrowed }

test "each key is in the group of the first that equals it" (numbers: List<u8>) {
  keys = numbers.map(number => number % 5)
  groups = group(keys)
  expect groups.firsts.map(first => keys[first]) == Set.of(keys).keys()
  for at, key in keys { expect keys.find(key) == groups.firsts[groups.group_of[at]] }
}

// A transposed picture has the same checksum, though it's no copy.
test "a picture's original is the first that equals it" (aliases: List<Alias>) {
  pictures = aliases.map(alias => alias.picture())
  groups = copies(borrowed(pictures))
  for at, picture in pictures { expect pictures.find(picture) == groups.first_of(at) }
}
