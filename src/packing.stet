// Packs icons into a resource.
part cost_rules, proofs/packing

import parallel
import ./ancestry
import ./candidates
import ./codec
import ./decoding
import ./picture { Icon, Picture }
import ./repeats
import ./resource { Entry, Resource }
import ./tree { Link }

// `saved` is how many more bytes the file would take if every icon were stored alone.
pub data Packed { file: List<u8>, saved: Size }

// One way to store an icon, which is measured by coding it that way.
data Trial { parent: Size?, body: Frozen<List<u8>> }

// Tries each icon alone and from `link_count` others. The icons have to be in order of name.
pub fn pack(icons: [Icon], link_count: Size) -> Packed {
  // The file gives back every icon exactly. That's checked on each call, since the coder isn't
  // proved.
  claim resource.read(result.file) returns stored and decoding.stands_for(stored, icons)
  claim decoding.unpack(resource.read(result.file)) == icons
  claim every icon in icons {
    if decoding.extract(resource.read(result.file), icon.name) returns picture {
      picture == icon.picture
    }
  }

  // The rules about cost hold of the parents and bodies that are really in the file.
  spec written = resource.read(result.file).entries
  claim result.file == resource.write(written)
  claim are_cheapest(written, icons, 0, candidates.parents_to_try(icons, link_count))
  claim none_costs_more_than_alone(written, icons, 0)

  (entries, saved) = choose(icons, 0, candidates.parents_to_try(icons, link_count))
  file = resource.write(entries)
  if not restores(file, entries, icons) { panic("the resource doesn't decode to the icons") }
  Packed { file, saved }
}

// Returns the entries, and how many bytes their links save. The reader already has the first
// `known` icons, so those get no body.
pub fn choose(icons: [Icon], known: Size, to_try: [List<Size>]) -> (List<Entry>, Size) {
  require to_try.size == icons.size
  claim are_cheapest(result.0, icons, known, to_try)
  claim none_costs_more_than_alone(result.0, icons, known)

  trials = measure(icons, known, to_try)
  links = trials.map(own => own.map(trial => trial.link()))
  choices = tree.cheapest(links).choices
  prove are_priced(links, icons, known, to_try)
  var entries = List<Entry>(), saved: Size = 0
  for at, icon in icons {
    invariant entries.size == at
    invariant every done, entry in entries {
      entry.parent == trials[done][choices[done]].parent
        and entry.body == trials[done][choices[done]].body.value
    }

    trial = trials[at][choices[at]]
    entries.push(Entry {
      name: icon.name,
      shape: icon.picture.shape(),
      parent: trial.parent,
      checksum: icon.picture.checksum(),
      body: trial.body.value,
    })

    saved += links[at][0].cost - links[at][choices[at]].cost
  }

  prove every at, entry in entries {
    resource.stored_size(entry.parent, entry.body.size) == tree.chosen(links, choices, at).cost
  }

  prove resource.total_cost(entries) == tree.total_cost(links, choices)
  proof no_plan_costs_under(links, icons, known, to_try, tree.total_cost(links, choices))
  (entries, saved)
}

fn Trial.link(self) -> Link {
  claim result.parent == @parent and result.cost == resource.stored_size(@parent, @body.value.size)

  Link { parent: @parent, cost: resource.cost(@parent, @body.value.size) }
}

// Returns each icon's trials, of which the first stores it alone.
fn measure(icons: [Icon], known: Size, to_try: [List<Size>]) -> List<List<Trial>> {
  claim result.size == icons.size
  claim are_measured(result, icons, known, to_try)
  claim every child in 0..to_try.size {
    every parent: Size? {
      if is_candidate(to_try, child, parent) { has_trial(result, child, parent) }
    }
  }

  // Copies have the same body from any one parent, so that's coded once and shared.
  pairs = pairs_to_try(to_try)
  originals = repeats.originals(icons)
  alike = repeats.group(pairs.map(((child, parent)) => (originals[child], child < known, parent)))
  bodies =
    parallel.map(alike.firsts, at => Frozen.of(body_for(icons, known, pairs[at].0, pairs[at].1)))
  var trials = List.filled(icons.size, List<Trial>())
  for at, (child, parent) in pairs {
    invariant every done in 0..at { has_trial(trials, pairs[done].0, pairs[done].1) }

    trials[child].push(Trial { parent, body: bodies[alike.group_of[at]] })
  }

  trials
}

// Lists each child with each of its possible parents, so that the work can be shared out evenly.
fn pairs_to_try(to_try: [List<Size>]) -> List<(Size, Size?)> {
  claim every pair: (Size, Size?) { result.has(pair) == is_candidate(to_try, pair.0, pair.1) }

  var pairs = List<(Size, Size?)>()
  for child, parents in to_try {
    pairs.push((child, none))
    for parent in parents { pairs.push((child, parent)) }
  }

  pairs
}

fn body_for(icons: [Icon], known: Size, child: Size, parent: Size?) -> List<u8> {
  claim body_from(icons, known, child, parent) == result

  if child < known { [] } else { encode(icons, child, parent) }
}

pub fn encode(icons: [Icon], child: Size, parent: Size?) -> List<u8> {
  position = parent else return codec.encode(icons[child].picture, none)
  codec.encode(icons[child].picture, icons[position].picture)
}

fn restores(file: [u8], entries: [Entry], icons: [Icon]) -> Bool {
  claim if result {
    resource.read(file) returns stored
      and stored.entries == entries
      and decoding.stands_for(stored, icons)
  }

  stored = resource.read(file) catch _ { return false }
  stored.entries == entries
    and entries.map(entry => entry.name) == icons.map(icon => icon.name)
    and decodes_to(stored, icons, repeats.originals(icons))
}

// Whether each entry decodes to the picture that has its number in the pool. Unlike `unpack`, this
// keeps none of them, so many names for one large picture take little memory.
pub fn decodes_to(stored: Resource, pool: [Icon], numbers: [Size]) -> Bool {
  proved require every number in numbers { number < pool.size }
  claim if result { decoding.is_undamaged(stored) }
  claim if result {
    every at in 0..stored.entries.size {
      decoding.picture_at(stored, at) == pooled(pool, numbers, at)
    }
  }

  if numbers.size != stored.entries.size { return false }

  // Of the entries that store one picture in the same way, it only has to decode the first.
  alike = repeats.group(List.filled_by(numbers.size, at => {
    entry = stored.entries[at]
    (
      numbers[at],
      entry.parent.map(parent => numbers[parent]),
      entry.shape,
      entry.checksum,
      entry.body[..],
    )
  }))

  verdicts = parallel.map(alike.firsts, at => is_link_right(stored, pool, numbers, at))
  if verdicts.has(false) { return false }
  prove every at in 0..numbers.size { link_holds(stored, pool, numbers, at) }

  prove every at in 0..numbers.size {
    decoding.picture_at(stored, at) == pooled(pool, numbers, at)
  } by {
    links_add_up(stored, pool, numbers, at)
  }

  true
}

fn is_link_right(stored: Resource, pool: [Icon], numbers: [Size], at: Int) -> Bool {
  proved require 0 <= at < numbers.size and numbers.size == stored.entries.size
  proved require every number in numbers { number < pool.size }
  claim never panics
  claim if result { link_holds(stored, pool, numbers, at) }

  entry = stored.entries[at]
  decoded = (if entry.parent is some(parent) {
    decoding.decode(entry, pool[numbers[parent]].picture)
  } else {
    decoding.decode(entry, none)
  }) catch _ {
    return false
  }

  decoded == pool[numbers[at]].picture
}
