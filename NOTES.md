# Notes

## Open questions about the spec
None.

## Rules that must always hold
1. I get every channel of every pixel back exactly, even the color under a transparent pixel, and
   under each of a picture's names.
2. No icon depends on itself, directly or through others.
3. No other choice among the candidate links would cost less in total.
4. No icon costs more than it would if it were stored alone.
5. To get one icon, only it and its ancestors are decoded.
6. A damaged file gives me an error, never a wrong picture or a crash.
7. Unpacking writes nothing outside the folder that I named, and no command overwrites or removes
   its input.
8. Unpacking never creates or replaces a file whose name doesn't end in .png, whoever made the
   resource.
9. No command decodes a picture over the limits, and no damaged or forged body of one within them
   crashes it.
10. A patch that `diff` reports as written applies to the resource that it was made from, and gives
    exactly the new resource's bytes.
11. A wrong resource or a damaged patch gives an error and writes nothing.
12. Whoever made the patch, what `apply` writes is a resource that unpacks.
13. Once `--prune` has succeeded, the PNG files in the folder are exactly the resource's icons.
14. `--prune` never removes a file whose name doesn't end in .png.
15. Nothing is removed until all the icons are safely written, so a resource that's refused removes
    nothing.
16. Once `unpack` has succeeded, every icon's name gives that icon's own pixels, and nothing outside
    the folder has changed.

## Other rules
- A picture is its pixels and its name. A PNG's other chunks (text, gamma, color profile) are
  dropped.
- Scaling is at any ratio, in integer arithmetic. A whole factor repeats each pixel, or averages
  each block.
- "Alone" means by this coder, and not as its PNG file. Noise or a repeating texture can cost more
  than its PNG.
- An icon's cost is all the bytes that it adds to the file, apart from its name and dimensions: its
  body, the body's size, its parent's number and its checksum.
- A PNG with 16-bit channels comes back with 16, and any other with 8. Gray and palette files come
  back as RGBA.
- `pack` takes files whose names end in .png, in any case, and says which others it skipped. It
  fails if there are none, or if one is invalid or animated.
- A PNG whose palette or transparency is repeated or out of place is invalid, and so is one with
  more alphas than palette entries. Readers disagree on what its pixels are.
- A link to a PNG file inside the folder is packed as a copy. A link to a folder or to nothing is
  skipped, and a .png link that leads out of the folder is an error.
- A picture's candidates are those that look most like it, and there are eight by default.
- Pictures with the same dimensions, bit depth and pixels are copies, whatever their files' bytes
  are, and count as one candidate. The depth is the one that comes back, 8 or 16.
- With `--links N`, a picture is tried from N that differ from it and from each other, or from all
  if there are fewer. Of a set of copies, the first by name is the one that's tried as a parent, and
  the rest are also tried from it, which doesn't use up one of their N.
- `--links 0` stores every picture alone, even a copy, and an N as large as the set gives the
  cheapest of all trees.
- The same pictures, names and `--links` give the same file, on any number of cores.
- `unpack` replaces files of the same names, writes through no link, and without `--prune` leaves
  other files alone. If it's interrupted, only some icons may be there, and running it again
  finishes the job. Until then, a power cut may have left some of those files empty or incomplete.
- A link that has an icon's name becomes an ordinary file, with a new file's permissions and no
  line. What it led to isn't touched, wherever that is, and needn't exist.
- `unpack` stops with 2 at such a link if it leads to the resource, even by way of other links or to
  a hard link. So it does at a link that stands where an icon's folder should be.
- If the disk makes one file of two icons, even of two copies, `unpack` names the later one, prunes
  nothing and exits with 2. The icons have been written by then, and that file has the later one.
- On a disk that ignores case, an icon replaces an old file with another spelling, and may keep that
  spelling. `--prune` neither removes nor renames it.
- `unpack --prune` then removes every stale file: one in or below FOLDER whose name ends in .png, in
  any case, and isn't exactly an icon's. Its contents don't matter.
- To `--prune`, a link is a file under its own name, even if it leads to a folder or to nothing, and
  what it leads to isn't touched. A folder, a pipe, a socket or a device is never stale.
- `--prune` prints `removed NAME` as it removes each file, with NAME relative to FOLDER, ordered and
  shown as in `diff`. With nothing stale it prints nothing, and it exits with 0 either way.
- A folder that `--prune` empties goes too, and so on upward, with no line. FOLDER stays, and so
  does a folder that was already empty, even if a run that failed or was interrupted left it so.
- `--prune` stops at the first file or folder that it can't remove, names it and exits with 2. After
  that or an interruption, running it again removes the remaining stale files. Once it has
  succeeded, a power cut brings none back.
- `--prune` removes nothing, and exits with 2, if it can't list a folder or write an icon. That's so
  even if a stale file is what's in the way, as a.png is of a.png/b.png.
- `--prune` never removes the resource, a hard link to it, or a link that was given as RESOURCE. If
  one of those is stale, it unpacks, names that file, removes nothing and exits with 2.
- `--prune` takes no lock. Two runs with the same resource can share a folder, but runs with
  different ones may remove each other's icons.
- A resource with any damaged icon can't be unpacked, but `get` still gives the icons that don't
  descend from that one. `list` reads only the index, so it doesn't notice a damaged icon.
- `unpack`, `get` and `list` refuse a resource in which any name doesn't end in .png, in any case.
  They exit with 1, and write nothing.
- `pack` refuses a PNG that's over README.md's limits by its stated dimensions, before it inflates
  any pixels. It names the file, and leaves any old resource as it was.
- `unpack`, `get` and `list` refuse a resource that lists such a picture, even an old resource, and
  even if `get` asks for another icon. They decode nothing and write nothing. Like `pack`, they exit
  with 1, say that the picture is "too large", and give the limits.
- An icon's name has at most 4,096 bytes, and a resource with a longer one is refused as damaged.
- Every command refuses a resource with a name that no file could have, even as `apply`'s OLD, and
  `apply` refuses a patch that gives one. They exit with 1, say that a "name" is at fault, and write
  and remove nothing. That's a name whose private-use characters stand for bytes that are valid
  UTF-8, which `pack` stores as the character itself. U+FFFD is no exception.
- A name that only some disks can hold is the disk's refusal: `unpack` exits with 2 there, and
  `diff` and `apply` accept it.
- A resource or a patch of another version is refused. The models' constants are part of the format.
- `diff` prints `added NAME`, `changed NAME` or `removed NAME` for each name that differs, once the
  patch is saved. The order is that of the names' bytes in a resource, where a byte that isn't UTF-8
  is a private-use character. Names are shown as in `list`.
- Changed means that the dimensions, bit depth or pixels differ. Another parent is no change, and a
  renamed icon is removed and added.
- With no difference, `diff` prints no lines, and still writes a patch. It exits with 0 either way,
  and gives the counts and the patch's size on standard error.
- If PATCH is standard output, under any name, `diff` prints its lines on standard error, before the
  counts. A terminal or /dev/null counts as that only under the names /dev/stdout and /dev/fd/1.
- If standard error is the file or pipe that `diff` or `pack` saves to, as after `/dev/stdout 2>&1`,
  it prints nothing there but a failure. Anything more would spoil the patch or the resource.
- The same two resources give the same patch, on any number of cores.
- A patch doesn't code a picture that OLD has, under any name. It codes any other just once: alone,
  from OLD's picture of any of its names, or from one of eight more look-alikes among OLD's pictures
  and the other new ones. Copies count as one. It takes the cheapest tree of those links, and no
  picture costs more than alone.
- A patch carries NEW whole where that's smaller, or where NEW's bytes aren't what this program
  writes for its pictures and parents. No patch is over 200 bytes larger than NEW.
- From Adwaita, a patch takes at most 4,000 bytes for one changed pixel in each icon of 512x512,
  1,500 for removing that folder, 20,000 for renaming 48x48 to 48, and 200 for no change. Applying
  each is quicker than packing Adwaita.
- A patch fits only the very bytes that it was made from. `apply` says that it's for "another
  resource" if OLD is any other, even a damaged copy of the right one, unless it has a name that no
  file could have.
- `apply` refuses a patch that's damaged or cut short, and says that a resource "isn't a patch".
  Given a patch where a resource belongs, every command says that it "is a patch".
- `diff` refuses an OLD or NEW that `unpack` would, for the same reason, and names the file.
- `diff` and `apply` refuse a resource in which one icon's name is another's folder, as with a.png
  and a.png/b.png. `unpack` can't write both, on any disk.
- Those refusals exit with 1, print no lines, and leave any old PATCH or OUT as it was. A crash
  leaves the old one or the whole new one.
