import system { FakeDisk }
import ../samples { icon }

with Fs, Disk, FileInfo, FileControl = FakeDisk.new()

test "an icon that has taken another's identity since the listing stops the pruning" {
  target = io.Folder.open_or_create("out")
  target.save("a.png", "")
  entries = target.walk(enter: _ => true)
  io.rename("out/a.png", "out/b.png")
  icons = ["a.png", "b.png"].map(name => Icon { name, picture: icon(1) })
  expect names_on_disk(target, entries, icons) fails io.Error { reason: :exists, .. }
}
