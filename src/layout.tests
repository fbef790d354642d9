import ./samples

// Each name is missing, or has a picture and a number that picks its parent.
data Draft { slots: [(u8, u8)?; 8] }

// A parent comes before its child, so there's no cycle.
fn Draft.layout(self) -> Layout {
  var names = List<Text>(), slots = List<Slot>()
  for at, name in samples.icon_names {
    (picture, pick) = @slots[at] else continue
    slots.push(Slot { picture: picture % 9, parent: Size.of(pick % (names.size + 1) - 1) })
    names.push(name)
  }

  Layout { names, slots }
}

fn resource_of(layout: Layout) -> Resource {
  resource.read(resource.write(List.filled_by(layout.names.size, at => {
    samples.blank(layout.names[at], layout.slots[at].parent)
  })))
}

fn read_back(edits: Edits) -> Edits {
  var file = List<u8>()
  edits.put(edit file)
  var input = cursor.new(file)
  found = Edits.read(edit input)
  expect input.is_at_end()
  found
}

test "edits read back, and give the layout that they were made for" (first: Draft, second: Draft) {
  base = resource_of(first.layout())
  edits = second.layout().edits_from(base)
  expect read_back(edits) == edits and edits.apply_to(base) == second.layout()
}

fn slot(picture: Size, parent: Size? = none) -> Slot { Slot { picture, parent } }

fn three() -> Resource {
  resource_of(Layout { names: ["a.png", "b.png", "c.png"], slots: [slot(0), slot(1), slot(2, 1)] })
}

test "a slot isn't revised just because it or its parent has moved" {
  moved = Layout { names: ["b.png", "c.png"], slots: [slot(1), slot(2, 0)] }
  expect moved.edits_from(three()) == Edits { removed: [0], added: [], revised: [] }
}

test "edits don't fit if they revise a missing slot, or leave a name without one" {
  expect Edits { removed: [0], added: [], revised: [(2, slot(0))] }.apply_to(three()) is none
  expect Edits { removed: [], added: ["d.png"], revised: [(0, slot(0))] }.apply_to(three()) is none
}

test "added names may be as long as a resource's, but can't be more than their slots allow" {
  longest = Edits { removed: [], added: [".png".pad_start(4096, 'a')], revised: [(0, slot(0))] }
  expect read_back(longest) == longest
  expect read_back(Edits { ..longest, added: ["a.png", "b.png"] }) fails Invalid.damaged
  expect read_back(Edits { ..longest, added: ["a".repeat(100_000)] }) fails gzip.Error.too_big
}
