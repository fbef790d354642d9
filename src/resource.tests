import ./samples { blank }

fn ladder() -> List<Entry> {
  [
    Entry { ..blank("16/é.png", 2), body: [1, 2] },
    blank("16/ü.png", 0),
    Entry { ..blank("32/é.png"), body: [3] },
  ]
}

test "reading undoes writing" {
  resource = read(write(ladder()))
  expect resource.entries == ladder() and resource.depths == [1, 2, 0]
  expect read(write([])).entries.is_empty()
}

test "names that share more than 255 bytes read back" {
  folder = "é".repeat(200)
  entries = [blank("{folder}/a.png"), blank("{folder}/b.png")]
  expect read(write(entries)).entries == entries
}

test "the file's size changes by just a picture's cost" (parent: u16?, body: List<u8>) {
  position = parent.map(number => Size(number))
  growth = write([Entry { ..blank("a.png", position), body }]).size - write([blank("a.png")]).size
  expect growth == cost(position, body.size) - cost(none, 0)
}

test "a file that's cut short or too long, or whose index has changed, is refused" {
  file = write(ladder())
  for size in 0..file.size { expect read(file[..size]) fails _ }
  expect read(file + [0]) fails :wrong_size
  for at in 0..file.size - 3 {
    var changed = copy file
    changed[at] ^= u8(1) << (at % 8)
    expect read(changed) fails _
  }
}

test "a forged index is refused" {
  expect read(write([blank("a.png", 1), blank("b.png", 0)])) fails :bad_parents
  expect read(write([blank("a.png", 1)])) fails :bad_parents
  expect read(write([blank("a.png"), blank("a.png")])) fails :bad_index
  expect read(write([blank("a.png", width: 4096, height: 4096)])) fails :bad_index
  expect read(write([
    blank(each("/a.png", "../a.png", "a/../../b.png", "a//b.png", "./a.png")),
  ])) fails :unsafe_name
}

test "of several faults, an impossible name is reported, or else the first entry's" {
  (no_body, script) = (blank("a.png", width: 4096, height: 4096), blank("b.sh"))
  expect read(write([no_body, script, blank("\u{10fec3}\u{10fea9}.png")])) fails :impossible_name
  expect read(write([no_body, script])) fails :bad_index
  expect read(write([blank("../a.png"), script])) fails :unsafe_name
  expect read(write([blank("../a.sh")])) fails :not_png_name
}

test "a name that only comes close to ending in .png is refused" {
  name = each("", "a/", "png", "apng", "a.pn", "a.png/", "a.png ", "a.png\n", "a.png.sh", "a.pnɡ")
  expect read(write([blank(name)])) fails :not_png_name
}

test "a name that's another's folder is found, whichever names come between them" {
  all = ["a.png", "a.png-b.png", "a.png.png", "a.png.png/b.png", "a.png/b/c.png", "a.png0.png"]
  subset = each(0..64)
  names = all.filter(name => (subset >> (all.find(name) else 0)) % 2 == 1)
  stored = read(write(names.map(name => blank(name))))
  if names.any(name => names.any(other => other.starts_with("{name}/"))) {
    expect stored.check_folders() fails :name_is_folder
  } else {
    stored.check_folders()
  }
}

test "a name may be as long as a path, but no longer" {
  longest = [blank(".png".pad_start(4096, 'a'))]
  expect read(write(longest)).entries == longest
  expect read(write([blank(".png".pad_start(each(4097, 1_000_000), 'a'))])) fails :bad_index
}

// Makes a file with any catalog, one record and a correct checksum.
fn with_catalog(catalog: [u8]) -> List<u8> {
  var file = concat([magic, [version]])
  cursor.put_length_prefixed(edit file, gzip.compress(catalog, format: :raw))
  put_record(edit file, none, 0, blank("a.png").checksum)
  file.put_le32(crc.crc32(0, file))
  file
}

test "a forged catalog is refused" {
  expect read(with_catalog(concat([[0], "a.png", [0, 10, 10, 0]]))).entries == [blank("a.png")]
  forgeries: List<List<u8>> = [
    concat([[1], "a.png", [0, 10, 10, 0]]),       // There's no name to share with.
    concat([[0, 0xff], ".png", [0, 10, 10, 0]]),  // The name isn't UTF-8.
    concat([[0], "a.png", [0, 0, 10, 0]]),        // The width is 0.
    concat([[0], "a.png", [0, 10, 10, 2]]),       // There's no such depth.
    concat([[0], "a.png", [0, 10, 10]]),          // The line is cut short.
  ]
  expect read(with_catalog(each(forgeries))) fails :bad_index
}

test "a picture that's over the limits is refused as that, however far over it is" {
  side = each(u64(16_385), 100_000, 1 << 31, 1 << 32, u64.max_value())
  var catalog = concat([[0], "a.png", [0]])
  for number in each([side, 2], [2, side], [side, side]) { leb128.put(edit catalog, number) }
  expect read(with_catalog(catalog + [0])) fails :too_large
}

test "a file of another version is refused as that" {
  var file = write(ladder())
  file[magic.size] = each(u8(0), 2)
  expect read(file) fails :unknown_version
}
