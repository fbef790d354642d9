// Packs icons into a resource.
part cost_rules, proofs/packing

import parallel
import ./ancestry
import ./candidates
import ./checking
import ./codec
import ./decoding
import ./picture { Icon, Picture, pictures_of }
import ./repeats
import ./resource { Entry }
import ./tree { Link }

// `saved` is how many more bytes the file would take if every icon were stored alone.
pub data Packed { file: List<u8>, saved: Size }

// The entries have no names, which a patch does without and `pack` adds. `saved` is as in Packed.
pub data Chosen { entries: List<Entry>, saved: Size }

// One way to store a picture, which is measured by coding it that way.
data Trial { parent: Size?, body: Frozen<List<u8>> }

// Tries each icon alone and from `link_count` others. The icons have to be in order of name.
pub fn pack(icons: [Icon], link_count: Size) -> Packed {
  // The file gives back every icon exactly. That's checked on each call, since the coder isn't
  // proved.
  claim resource.read(result.file) returns stored and decoding.stands_for(stored, icons)
  claim decoding.unpack(resource.read(result.file)) == icons
  claim every icon in icons {
    if decoding.extract(resource.read(result.file), icon.name) returns picture {
      picture == icon.picture
    }
  }

  // The rules about cost hold of the parents and bodies that are really in the file.
  spec written = resource.read(result.file).entries
  claim result.file == resource.write(written)
  spec pictures = pictures_of(icons)
  claim are_cheapest(written, pictures, 0, candidates.for_resource(pictures, link_count))
  claim none_costs_more_than_alone(written, pictures, 0)

  to_try = candidates.for_resource(pictures_of(icons), link_count)
  var chosen = choose(pictures_of(icons), 0, to_try)
  for at, edit entry in chosen.entries { entry.name = icons[at].name }
  file = resource.write(chosen.entries)
  if not checking.restores(file, chosen.entries, icons) {
    panic("the resource doesn't decode to the icons")
  }

  Packed { file, saved: chosen.saved }
}

// Stores the pictures by the cheapest tree of those links. The reader already has the first
// `known`, so they get no body.
pub fn choose(pictures: [read Picture], known: Size, to_try: [List<Size>]) -> Chosen {
  require to_try.size == pictures.size
  claim are_cheapest(result.entries, pictures, known, to_try)
  claim none_costs_more_than_alone(result.entries, pictures, known)

  trials = measure(pictures, known, to_try)
  links = trials.map(own => own.map(trial => trial.link()))
  choices = tree.cheapest(links).choices
  prove are_priced(links, pictures, known, to_try)
  var entries = List<Entry>(), saved: Size = 0
  for at, picture in pictures {
    invariant entries.size == at
    invariant every done, entry in entries {
      entry.parent == trials[done][choices[done]].parent
        and entry.body == trials[done][choices[done]].body.value
    }

    trial = trials[at][choices[at]]
    entries.push(Entry {
      name: "",
      shape: picture.shape(),
      parent: trial.parent,
      checksum: picture.checksum(),
      body: trial.body.value,
    })

    saved += links[at][0].cost - links[at][choices[at]].cost
  }

  prove every at, entry in entries {
    resource.stored_size(entry.parent, entry.body.size) == tree.chosen(links, choices, at).cost
  }

  prove resource.total_cost(entries) == tree.total_cost(links, choices)
  proof no_plan_costs_under(links, pictures, known, to_try, tree.total_cost(links, choices))
  Chosen { entries, saved }
}

fn Trial.link(self) -> Link {
  claim result.parent == @parent and result.cost == resource.stored_size(@parent, @body.value.size)

  Link { parent: @parent, cost: resource.cost(@parent, @body.value.size) }
}

// Returns each picture's trials, of which the first stores it alone.
fn measure(pictures: [read Picture], known: Size, to_try: [List<Size>]) -> List<List<Trial>> {
  claim result.size == pictures.size
  claim are_measured(result, pictures, known, to_try)
  claim every child in 0..to_try.size {
    every parent: Size? {
      if is_candidate(to_try, child, parent) { has_trial(result, child, parent) }
    }
  }

  // Copies have the same body from any one parent, so that's coded once and shared.
  pairs = pairs_to_try(to_try)
  copies = repeats.copies(pictures)
  alike =
    repeats.group(pairs.map(((child, parent)) => (copies.group_of[child], child < known, parent)))
  bodies =
    parallel.map(alike.firsts, at => Frozen.of(body_for(pictures, known, pairs[at].0, pairs[at].1)))
  var trials = List.filled(pictures.size, List<Trial>())
  for at, (child, parent) in pairs {
    invariant every done in 0..at { has_trial(trials, pairs[done].0, pairs[done].1) }

    trials[child].push(Trial { parent, body: bodies[alike.group_of[at]] })
  }

  trials
}

// Lists each child with each of its possible parents, so that the work can be shared out evenly.
fn pairs_to_try(to_try: [List<Size>]) -> List<(Size, Size?)> {
  claim every pair: (Size, Size?) { result.has(pair) == is_candidate(to_try, pair.0, pair.1) }

  var pairs = List<(Size, Size?)>()
  for child, parents in to_try {
    pairs.push((child, none))
    for parent in parents { pairs.push((child, parent)) }
  }

  pairs
}

fn body_for(pictures: [read Picture], known: Size, child: Size, parent: Size?) -> List<u8> {
  claim body_from(pictures, known, child, parent) == result

  if child < known { [] } else { encode(pictures, child, parent) }
}

pub fn encode(pictures: [read Picture], child: Size, parent: Size?) -> List<u8> {
  position = parent else return codec.encode(pictures[child], none)
  codec.encode(pictures[child], pictures[position])
}
