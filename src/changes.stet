// Finds the icons that differ between two releases.
import unicode
import ./picture { Icon, Picture }

pub table Kind {
  added
  changed
  removed
}

pub data Change { kind: Kind, name: Text }

// Returns a change for each name that differs, in order of name.
pub fn between(old_icons: [Icon], new_icons: [Icon]) -> List<Change> {
  proved require have_own_names(old_icons)
  claim every change in result { is_so(change, old_icons, new_icons) }
  claim every change: Change {
    if is_so(change, old_icons, new_icons) { result.has(change) }
  }

  claim every at in 1..result.size { result[at - 1].name <= result[at].name }

  old_places = places(old_icons.map(icon => icon.name))
  new_places = places(new_icons.map(icon => icon.name))
  var changes = List<Change>()
  for done, icon in old_icons {
    invariant every change: Change {
      if change.kind is :removed and is_so(change, old_icons[..done], new_icons) {
        changes.has(change)
      }
    }

    if not new_places.has(icon.name) { changes.push(Change { kind: :removed, name: icon.name }) }
  }

  for done, icon in new_icons {
    invariant every change: Change {
      if is_so(
        change,
        old_icons,
        if change.kind is :removed { new_icons } else { new_icons[..done] },
      ) {
        changes.has(change)
      }
    }

    if old_places.get(icon.name) is not some(at) {
      changes.push(Change { kind: :added, name: icon.name })
    } else if old_icons[at].picture != icon.picture {
      changes.push(Change { kind: :changed, name: icon.name })
    }
  }

  changes.sorted_by(change => change.name[..])
}

pub spec fn have_own_names(icons: [Icon]) -> Bool {
  every at in 0..icons.size {
    every earlier in 0..at { icons[earlier].name != icons[at].name }
  }
}

spec fn is_so(change: Change, old_icons: [Icon], new_icons: [Icon]) -> Bool {
  was_there = any icon in old_icons { icon.name == change.name }
  is_there = any icon in new_icons { icon.name == change.name }
  match change.kind {
    :added => is_there and not was_there
    :removed => was_there and not is_there
    :changed => any before in old_icons {
      before.name == change.name and any after in new_icons {
        after.name == change.name and after.picture != before.picture
      }
    }
  }
}

// Returns each name's position.
pub fn places(names: [Text]) -> Map<Text, Size> {
  claim every name: Text { result.has(name) == names.has(name) }
  claim every name, at in result { at < names.size and names[at] == name }

  var by_name = Map<Text, Size>()
  for at, name in names { by_name[name] = at }
  by_name
}

// It's a table of one column, so that names are made safe to show just as they are in a listing.
pub fn text(changes: [Change]) -> Text {
  var rows = List<List<Text>>()
  for change in changes { rows.push(["{change.kind.name} {change.name}"]) }
  unicode.format_table(rows, [])
}

pub fn counts(changes: [Change]) -> Text {
  Kind.all
    .map(kind => "{changes.count(change => change.kind == kind).with_commas()} {kind.name}")
    .join(", ")
}
