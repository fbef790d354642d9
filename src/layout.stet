// Says which picture and which parent each of a new resource's names has, by how that differs from
// the old resource.
//
// Edits are written in LEB128, as three lists:
//
//   how many names are removed, and for each, how many are kept since the last
//   the size of the added names, and those names, deflated. Each ends with a 0.
//   how many slots are revised, and for each:
//       how many aren't since the last
//       its picture's number
//       0 if it's stored alone, or else 1 + its parent's position
import cursor
import gzip
import leb128
import ./changes { places }
import ./patch { Invalid }
import ./resource { Resource }

// The old resource's pictures are numbered by their positions in it. `parent` is a position in the
// new one.
pub data Slot { picture: Size, parent: Size? }

// The names are in order, and each has the slot at its own position.
pub data Layout { names: List<Text>, slots: List<Slot> } where slots.size == names.size

// `removed` has positions in the old resource, and `revised` in the new one. Both are in order.
pub data Edits { removed: List<Size>, added: List<Text>, revised: List<(Size, Slot)> }

pub fn Layout.edits_from(self, base: Resource) -> Edits {
  old_places = places(base.entries.map(entry => entry.name))
  new_places = places(@names)
  var removed = List<Size>(), revised = List<(Size, Slot)>()
  for at, entry in base.entries {
    if not new_places.has(entry.name) { removed.push(at) }
  }

  for at, guess in guesses(base, @names) {
    if guess != @slots[at] { revised.push((at, @slots[at])) }
  }

  Edits { removed, added: @names.filter(name => not old_places.has(name)), revised }
}

// Returns none if the edits don't fit. It's for the caller to check the names and the numbers.
pub fn Edits.apply_to(self, base: Resource) -> Layout? {
  claim never panics

  removed = Set.of(@removed)
  var names = copy @added
  for at, entry in base.entries {
    if not removed.has(at) { names.push(entry.name) }
  }

  names.sort()
  var known = guesses(base, names), slots = List<Slot>()
  for (at, slot) in @revised {
    if at >= known.size { return none }
    known[at] = slot
  }

  for slot in known { slots.push(try slot) }
  Layout { names, slots }
}

// A name that's kept probably keeps its picture, and its parent if that's kept too.
fn guesses(base: Resource, names: [Text]) -> List<Slot?> {
  claim result.size == names.size

  new_places = places(names)
  var guessed = List<Slot?>.filled(names.size, none)
  for at, entry in base.entries {
    place = new_places.get(entry.name) else continue
    parent = if entry.parent is some(source) {
      new_places.get(base.entries[source].name)
    } else {
      none
    }

    guessed[place] = Slot { picture: at, parent }
  }

  guessed
}

pub fn Edits.put(self, edit file: List<u8>) {
  var next: Size = 0, names = List<u8>()
  leb128.put(edit file, u64(@removed.size))
  for at in @removed { put_position(edit file, at, edit next) }

  for name in @added { names.extend(concat([name, [0]])) }
  cursor.put_length_prefixed(edit file, gzip.compress(names, format: :raw))

  next = 0
  leb128.put(edit file, u64(@revised.size))
  for (at, slot) in @revised {
    put_position(edit file, at, edit next)
    leb128.put(edit file, u64(slot.picture))
    leb128.put(edit file, if slot.parent is some(position) { u64(position) + 1 } else { 0 })
  }
}

// `next` is the position after the last one.
fn put_position(edit file: List<u8>, at: Size, edit next: Size) {
  leb128.put(edit file, u64(at - next))
  next = at + 1
}

pub fn Edits.read(edit input: cursor.Cursor) -> Edits {
  var next: Size = 0, removed = List<Size>(), revised = List<(Size, Slot)>()
  for _ in 0..input.varint_size() { removed.push(read_position(edit input, edit next)) }

  deflated = input.length_prefixed()

  next = 0
  for _ in 0..input.varint_size() {
    at = read_position(edit input, edit next)
    picture = input.varint_size()
    revised.push((at, Slot { picture, parent: Size.of(input.varint_size() - 1) }))
  }

  // Each added name has a revised slot, which limits how many a short patch can add.
  Edits { removed, added: read_names(deflated, revised.size), revised }
}

fn read_position(edit input: cursor.Cursor, edit next: Size) -> Size {
  at = next + input.varint_size()
  next = Size.of(at + 1) else fail Invalid.damaged
  at
}

fn read_names(deflated: [u8], max_count: Size) -> List<Text> {
  max_output = Size.of(i128(max_count) * (resource.max_name_size + 1)) else fail Invalid.damaged
  joined = gzip.decompress(deflated, max_output, format: :raw)
  var input = cursor.new(joined), names = List<Text>()
  while not input.is_at_end() {
    if names.size == max_count { fail Invalid.damaged }
    names.push(input.bytes_until(0).utf8() else fail Invalid.damaged)
  }

  names
}
