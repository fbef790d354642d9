// Finds the icons that differ between two releases.
import unicode
import ./picture { Icon, Picture }

pub table Kind {
  added
  changed
  removed
}

pub data Change { kind: Kind, name: Text }

// Returns a change for each name that differs, in order of name.
pub fn between(old_icons: [Icon], new_icons: [Icon]) -> List<Change> {
  old_places = places(old_icons.map(icon => icon.name))
  new_places = places(new_icons.map(icon => icon.name))
  var changes = List<Change>()
  for icon in old_icons {
    if not new_places.has(icon.name) { changes.push(Change { kind: :removed, name: icon.name }) }
  }

  for icon in new_icons {
    if old_places.get(icon.name) is not some(at) {
      changes.push(Change { kind: :added, name: icon.name })
    } else if old_icons[at].picture != icon.picture {
      changes.push(Change { kind: :changed, name: icon.name })
    }
  }

  changes.sorted_by(change => change.name[..])
}

// Returns each name's position.
pub fn places(names: [Text]) -> Map<Text, Size> {
  var by_name = Map<Text, Size>()
  for at, name in names { by_name[name] = at }
  by_name
}

// It's a table of one column, so that names are made safe to show just as they are in a listing.
pub fn text(changes: [Change]) -> Text {
  var rows = List<List<Text>>()
  for change in changes { rows.push(["{change.kind.name} {change.name}"]) }
  unicode.format_table(rows, [])
}

pub fn counts(changes: [Change]) -> Text {
  Kind.all
    .map(kind => "{changes.count(change => change.kind == kind).with_commas()} {kind.name}")
    .join(", ")
}
