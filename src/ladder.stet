// Packs icons into a resource, and gets them back.
part cost_rules, proofs/ladder

import crc
import parallel
import ./ancestry
import ./candidates
import ./codec
import ./picture { Icon, Picture }
import ./repeats
import ./resource { Entry, Resource }
import ./tree { Link }

// `saved` is how many more bytes the file would take if every icon were stored alone.
pub data Packed { file: List<u8>, saved: Size }

// This icon didn't decode to the pixels that were packed.
pub data Damaged { name: Text }

pub fn Damaged.message(self) -> Text { "{@name} is damaged in the resource" }

// One way to store an icon, which is measured by coding it that way.
data Trial { parent: Size?, body: Frozen<List<u8>> }

// Tries each icon alone and from `link_count` others. The icons have to be in order of name.
pub fn pack(icons: [Icon], link_count: Size) -> Packed {
  // The file gives back every icon exactly. That's checked on each call, since the coder isn't
  // proved.
  claim resource.read(result.file) returns packed and stands_for(packed, icons)
  claim unpack(resource.read(result.file)) == icons
  claim every icon in icons {
    if extract(resource.read(result.file), icon.name) returns picture { picture == icon.picture }
  }

  // The rules about cost hold of the parents and bodies that are really in the file.
  spec stored = resource.read(result.file).entries
  claim result.file == resource.write(stored)
  claim are_cheapest(stored, icons, 0, candidates.parents_to_try(icons, link_count))
  claim none_costs_more_than_alone(stored, icons, 0)

  (entries, saved) = choose(icons, 0, candidates.parents_to_try(icons, link_count))
  file = resource.write(entries)
  if not restores(file, entries, icons) { panic("the resource doesn't decode to the icons") }
  Packed { file, saved }
}

// Returns the entries, and how many bytes their links save. The reader already has the first
// `known` icons, so those get no body.
pub fn choose(icons: [Icon], known: Size, to_try: [List<Size>]) -> (List<Entry>, Size) {
  require to_try.size == icons.size
  claim are_cheapest(result.0, icons, known, to_try)
  claim none_costs_more_than_alone(result.0, icons, known)

  trials = measure(icons, known, to_try)
  links = trials.map(own => own.map(trial => trial.link()))
  choices = tree.cheapest(links).choices
  prove are_priced(links, icons, known, to_try)
  var entries = List<Entry>(), saved: Size = 0
  for at, icon in icons {
    invariant entries.size == at
    invariant every done, entry in entries {
      entry.parent == trials[done][choices[done]].parent
        and entry.body == trials[done][choices[done]].body.value
    }

    trial = trials[at][choices[at]]
    entries.push(Entry {
      name: icon.name,
      shape: icon.picture.shape(),
      parent: trial.parent,
      checksum: checksum(icon.picture),
      body: trial.body.value,
    })

    saved += links[at][0].cost - links[at][choices[at]].cost
  }

  prove every at, entry in entries {
    resource.stored_size(entry.parent, entry.body.size) == tree.chosen(links, choices, at).cost
  }

  prove resource.total_cost(entries) == tree.total_cost(links, choices)
  proof no_plan_costs_under(links, icons, known, to_try, tree.total_cost(links, choices))
  (entries, saved)
}

fn Trial.link(self) -> Link {
  claim result.parent == @parent and result.cost == resource.stored_size(@parent, @body.value.size)

  Link { parent: @parent, cost: resource.cost(@parent, @body.value.size) }
}

// Returns each icon's trials, of which the first stores it alone.
fn measure(icons: [Icon], known: Size, to_try: [List<Size>]) -> List<List<Trial>> {
  claim result.size == icons.size
  claim are_measured(result, icons, known, to_try)
  claim every child in 0..to_try.size {
    every parent: Size? {
      if is_candidate(to_try, child, parent) { has_trial(result, child, parent) }
    }
  }

  // Copies have the same body from any one parent, so that's coded once and shared.
  pairs = pairs_to_try(to_try)
  originals = repeats.originals(icons)
  alike = repeats.group(pairs.map(((child, parent)) => (originals[child], child < known, parent)))
  bodies =
    parallel.map(alike.firsts, at => Frozen.of(body_for(icons, known, pairs[at].0, pairs[at].1)))
  var trials = List.filled(icons.size, List<Trial>())
  for at, (child, parent) in pairs {
    invariant every done in 0..at { has_trial(trials, pairs[done].0, pairs[done].1) }

    trials[child].push(Trial { parent, body: bodies[alike.group_of[at]] })
  }

  trials
}

// Lists each child with each of its possible parents, so that the work can be shared out evenly.
fn pairs_to_try(to_try: [List<Size>]) -> List<(Size, Size?)> {
  claim every pair: (Size, Size?) { result.has(pair) == is_candidate(to_try, pair.0, pair.1) }

  var pairs = List<(Size, Size?)>()
  for child, parents in to_try {
    pairs.push((child, none))
    for parent in parents { pairs.push((child, parent)) }
  }

  pairs
}

fn body_for(icons: [Icon], known: Size, child: Size, parent: Size?) -> List<u8> {
  claim body_from(icons, known, child, parent) == result

  if child < known { [] } else { encode(icons, child, parent) }
}

pub fn encode(icons: [Icon], child: Size, parent: Size?) -> List<u8> {
  position = parent else return codec.encode(icons[child].picture, none)
  codec.encode(icons[child].picture, icons[position].picture)
}

fn restores(file: [u8], entries: [Entry], icons: [Icon]) -> Bool {
  claim if result {
    resource.read(file) returns packed and packed.entries == entries and stands_for(packed, icons)
  }

  packed = resource.read(file) catch _ { return false }
  packed.entries == entries
    and entries.map(entry => entry.name) == icons.map(icon => icon.name)
    and decodes_to(packed, icons, repeats.originals(icons))
}

// What an entry stands for, or none if it or one of its ancestors is damaged.
pub spec fn picture_at(packed: Resource, at: Int) -> Picture? {
  decreases packed.depths.get(at) else 0

  entry = try packed.entries.get(at)
  position = entry.parent else return decoding_of(entry, none)
  decoding_of(entry, try picture_at(packed, position))
}

spec fn decoding_of(entry: Entry, parent: read Picture?) -> Picture? {
  if decode(entry, parent) returns picture { picture } else { none }
}

// The resource has just these names and pictures, so they're what `unpack` returns.
pub spec fn stands_for(packed: Resource, icons: [Icon]) -> Bool {
  packed.entries.size == icons.size and every at, icon in icons {
    packed.entries[at].name == icon.name and picture_at(packed, at) == icon.picture
  }
}

pub spec fn is_undamaged(packed: Resource) -> Bool {
  every at in 0..packed.entries.size { picture_at(packed, at) is not none }
}

// Decodes all the icons, a generation at a time.
pub fn unpack(packed: Resource) -> List<Icon> fails Damaged {
  claim never panics
  claim terminates
  claim succeeds == is_undamaged(packed)
  claim if succeeds {
    result.size == packed.entries.size and every at, icon in result {
      icon.name == packed.entries[at].name and picture_at(packed, at) == icon.picture
    }
  }

  entries = packed.entries
  var pictures = List<Picture?>.filled(entries.size, none)
  for depth, generation in ancestry.generations(packed.depths) {
    invariant has_all_above(packed, pictures, depth)
    invariant every at, known in pictures { known is none or known == picture_at(packed, at) }

    decoded = parallel.map(generation, at => decode_child(packed, at, pictures))

    prove every index, at in generation { picture_at(packed, at) == decoded[index] }
    for index, picture in take decoded {
      invariant has_all_above(packed, pictures, depth)
      invariant every done in 0..index { pictures[generation[done]] is not none }
      invariant every at, known in pictures { known is none or known == picture_at(packed, at) }

      pictures[generation[index]] = picture
    }
  }

  var icons = List<Icon>()
  for at, picture in take pictures {
    invariant icons.size == at

    icons.push(Icon {
      name: entries[at].name,
      picture: picture else panic("each is in a generation"),
    })
  }

  icons
}

fn decode_child(packed: Resource, at: Int, pictures: [Picture?]) -> Picture fails Damaged {
  proved require every other, known in pictures {
    known is none or known == picture_at(packed, other)
  }

  proved require 0 <= at < packed.entries.size
    and has_all_above(packed, pictures, packed.depths[at])
  claim never panics
  claim if succeeds { picture_at(packed, at) == result }
  claim if fails { not is_undamaged(packed) }

  entry = packed.entries[at]
  position = entry.parent else return decode(entry, none)
  decode(entry, pictures[position] else panic("a parent is in an earlier generation"))
}

// Whether each entry decodes to the picture that has its number in the pool. Unlike `unpack`, this
// keeps none of them, so many names for one large picture take little memory.
pub fn decodes_to(packed: Resource, pool: [Icon], numbers: [Size]) -> Bool {
  proved require every number in numbers { number < pool.size }
  claim if result { is_undamaged(packed) }
  claim if result {
    every at in 0..packed.entries.size { picture_at(packed, at) == pooled(pool, numbers, at) }
  }

  if numbers.size != packed.entries.size { return false }

  // Of the entries that store one picture in the same way, it only has to decode the first.
  alike = repeats.group(List.filled_by(numbers.size, at => {
    entry = packed.entries[at]
    (
      numbers[at],
      entry.parent.map(parent => numbers[parent]),
      entry.shape,
      entry.checksum,
      entry.body[..],
    )
  }))

  verdicts = parallel.map(alike.firsts, at => is_link_right(packed, pool, numbers, at))
  if verdicts.has(false) { return false }
  prove every at in 0..numbers.size { link_holds(packed, pool, numbers, at) }

  prove every at in 0..numbers.size { picture_at(packed, at) == pooled(pool, numbers, at) } by {
    links_add_up(packed, pool, numbers, at)
  }

  true
}

fn is_link_right(packed: Resource, pool: [Icon], numbers: [Size], at: Int) -> Bool {
  proved require 0 <= at < numbers.size and numbers.size == packed.entries.size
  proved require every number in numbers { number < pool.size }
  claim never panics
  claim if result { link_holds(packed, pool, numbers, at) }

  entry = packed.entries[at]
  decoded = (if entry.parent is some(parent) {
    decode(entry, pool[numbers[parent]].picture)
  } else {
    decode(entry, none)
  }) catch _ {
    return false
  }

  decoded == pool[numbers[at]].picture
}

// Decodes one icon, and no others but its ancestors. Returns none if there's no such name.
pub fn extract(packed: Resource, name: Str) -> Picture? fails Damaged {
  claim never panics

  // It gives what `unpack` would, and no damage stops it but that to the icon or an ancestor.
  claim every at, entry in packed.entries {
    if entry.name == name {
      if picture_at(packed, at) is some(wanted) { succeeds and result == wanted } else { fails }
    }
  }

  claim if every entry in packed.entries { entry.name != name } { succeeds and result is none }

  claim before codec.decode(body, _, _) {
    any at, entry in packed.entries { entry.name == name and needs_body(packed, at, body) }
  }

  var line: List<Size> = [try packed.entries.find_where(entry => entry.name == name)]
  while packed.entries[line[line.size - 1]].parent is some(parent) {
    invariant line.size > 0
      and is_line(packed.entries, line)
      and packed.entries[line[0]].name == name

    line.push(parent)
  }

  var picture: Picture? = none
  for step, at in reverse line {
    invariant if step == line.size {
      picture is none
    } else {
      picture is not none and picture == picture_at(packed, line[step])
    }

    proof depends_on_line(packed, line, step)
    prove picture_at(packed, at) == decoding_of(packed.entries[at], picture)
    picture = decode(packed.entries[at], picture)
  }

  picture
}

// Whether this is the body of the entry, or of one of its ancestors.
pub spec fn needs_body(packed: Resource, at: Int, body: [u8]) -> Bool {
  decreases packed.depths.get(at) else 0

  entry = packed.entries.get(at) else return false
  entry.body == body or (entry.parent is some(parent) and needs_body(packed, parent, body))
}

pub fn decode(entry: Entry, parent: read Picture?) -> Picture fails Damaged {
  claim never panics
  claim if succeeds { checksum(result) == entry.checksum }

  picture = codec.decode(entry.body, entry.shape, parent)
  if checksum(picture) != entry.checksum { fail Damaged { name: entry.name } }
  picture
}

pub fn checksum(picture: Picture) -> u32 {
  of_plane = add_pixels(0, picture.plane.pixels)
  if picture.low_bytes is some(low) { add_pixels(of_plane, low) } else { of_plane }
}

fn add_pixels(start: u32, pixels: [u32]) -> u32 {
  var sum = start, bytes = [u8(0); 4096]
  for run in pixels.chunks(1024) {
    for i, pixel in run { bytes.store_le32(4 * i, pixel) }
    sum = crc.crc32(sum, bytes[..4 * run.size])
  }

  sum
}
