import ./listing
import ./picture { Picture }
import ./resource
import ./samples { IconSet }

fn picture_named(icons: [Icon], name: Str) -> Picture? {
  icons.first_where(icon => icon.name == name)?.picture
}

test "each name that differs is listed once, in order" (first: IconSet, second: IconSet) {
  (old_icons, new_icons) = (first.icons(), second.icons())
  var expected = List<Change>()
  for name in samples.icon_names {
    kind: Kind = match (picture_named(old_icons, name), picture_named(new_icons, name)) {
      (none, some(_)) => :added
      (some(_), none) => :removed
      (was, now) => if was == now { continue } else { :changed }
    }

    expected.push(Change { kind, name })
  }

  expect between(old_icons, new_icons) == expected
  expect between(old_icons, old_icons).is_empty()
}

test "a picture has changed if only its shape, its depth or a hidden color has" {
  was = samples.Alias { design: 0, twist: :exact_copy }
  now = samples.Alias { design: 0, twist: each(samples.Twist.all) }
  found = between(samples.named([was.picture()]), samples.named([now.picture()]))
  expect text(found) == if now == was { "" } else { "changed 0000.png\n" }
  expect counts(found) == "0 added, {Int(now != was)} changed, 0 removed"
}

test "a name is shown as it is in a listing" {
  name = " a\n\u{1b}[8m\u{200e}\u{202e}é.png"
  shown = " a\u{fffd}\u{fffd}[8m\u{fffd}é.png"
  expect text([Change { kind: :added, name }, Change { kind: :removed, name: "b.png" }])
    == "added {shown}\nremoved b.png\n"

  file = resource.write([samples.blank(name)])
  expect listing.text(resource.read(file)).contains(" {shown} ")
}
