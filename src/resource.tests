fn entry(name: Str, parent: Size? = none, body: [u8] = [], side: Side = 2) -> Entry {
  Entry {
    name,
    shape: Shape { width: side, height: side, is_deep: false },
    parent,
    checksum: 7,
    body,
  }
}

fn ladder() -> List<Entry> {
  [entry("16/é.png", 2, [1, 2]), entry("16/ü.png", 0), entry("32/é.png", none, [3])]
}

test "reading undoes writing" {
  resource = read(write(ladder()))
  expect resource.entries == ladder() and resource.depths == [1, 2, 0]
  expect read(write([])).entries.is_empty()
}

test "names that share more than 255 bytes read back" {
  folder = "é".repeat(200)
  entries = [entry("{folder}/a.png"), entry("{folder}/b.png")]
  expect read(write(entries)).entries == entries
}

test "the file's size changes by just a picture's cost" (parent: u16?, body: List<u8>) {
  position = parent.map(number => Size(number))
  growth = write([entry("a", position, body)]).size - write([entry("a")]).size
  expect growth == cost(position, body.size) - cost(none, 0)
}

test "a file that's cut short or too long, or whose index has changed, is refused" {
  file = write(ladder())
  for size in 0..file.size { expect read(file[..size]) fails _ }
  expect read(file + [0]) fails :wrong_size
  for at in 0..file.size - 3 {
    var changed = copy file
    changed[at] ^= u8(1) << (at % 8)
    expect read(changed) fails _
  }
}

test "a forged index is refused" {
  expect read(write([entry("a", 1), entry("b", 0)])) fails :bad_parents
  expect read(write([entry("a", 1)])) fails :bad_parents
  expect read(write([entry("a"), entry("a")])) fails :bad_index
  expect read(write([entry("a", side: 100_000)])) fails :bad_index
  expect read(write([
    entry(each("", "/a", "../a", "a/../../b", "a//b", "./a", "a/")),
  ])) fails :unsafe_name
}
