// Shows a resource's tree of dependencies.
import unicode
import ./resource { Resource }

// Each picture comes below its parent, and one step further in, up to this many steps.
const max_indent = 8

pub fn text(stored: Resource) -> Text {
  entries = stored.entries
  var children = List.filled(entries.size, List<Size>()), to_show = List<Size>()
  for at, entry in reverse entries {
    if entry.parent is some(parent) { children[parent].push(at) } else { to_show.push(at) }
  }

  var rows: List<List<Text>> = [["bytes", "size", "icon", "predicted from"]]
  while to_show.pop() is some(at) {
    entry = entries[at]
    rows.push([
      "{resource.cost(entry.parent, entry.body.size)}",
      "{entry.shape.width}x{entry.shape.height}",
      "  ".repeat(min(stored.depths[at], max_indent)) + entry.name,
      if entry.parent is some(parent) { entries[parent].name } else { "-" },
    ])

    to_show.extend(children[at])
  }

  unicode.format_table(rows, [:right, :right])
}
