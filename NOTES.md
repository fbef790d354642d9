# Notes

## Rules that must always hold
1. I get every channel of every pixel back exactly, even the color under a transparent pixel. Once
   `unpack` has succeeded, every icon's name gives that icon's own pixels.
2. No icon depends on itself, directly or through others.
3. No other choice among the candidates would cost less in total.
4. No icon costs more than it would if it were stored alone.
5. To get one icon, only it and its ancestors are decoded.
6. A damaged file gives me an error, never a wrong picture or a crash. No command decodes a picture
   over the limits, and no forged picture within them crashes it.
7. No command overwrites or removes its input.
8. Whoever made the resource, unpacking changes nothing outside the folder that I named, and never
   creates, replaces or removes a file whose name doesn't end in .png.
9. Nothing is removed until all the icons are safely written. Once `--prune` has succeeded, the PNG
   files in the folder are exactly the resource's icons. README.md gives the limit on two runs.
10. A patch that `diff` reports as written applies to the resource that it was made from, and gives
    exactly the new resource's bytes.
11. A wrong resource or a damaged patch gives an error and writes nothing. Whoever made the patch,
    what `apply` writes is a resource that unpacks.

## Other rules

### Packing
- `pack` takes files whose names end in .png, in any case, says which others it skipped, and fails
  if there are none. A symbolic link to a PNG file in the folder is packed as an alias, and one to
  nothing is skipped.
- A PNG whose palette or transparency is repeated or out of place is invalid, and so is one with
  more alphas than palette entries. Readers disagree on what its pixels are.
- A PNG with 16-bit channels comes back with 16, and any other with 8. Two pictures are the same, to
  `pack` and to `diff`, if they have the same such depth, dimensions and pixels.
- Scaling is at any ratio. A whole factor repeats each pixel, or averages each block.
- With `--links N`, a picture is tried from N that differ from it and from each other, or from all
  if there are fewer. Of a set of aliases, the first by name is the one that's tried as a parent,
  and the rest are also tried from it. But `--links 0` stores every picture alone, even an alias.
- Noise or a repeating texture can cost more than its PNG file.
- The same pictures, names and `--links` give the same resource, and the same two resources give the
  same patch, on any number of cores.

### Unpacking and pruning
- `unpack` replaces files of the same names, and without `--prune` leaves others alone. On a disk
  that ignores case, an icon may keep an old file's spelling, and `--prune` leaves it so.
- A symbolic link that has an icon's name becomes an ordinary file, with a new file's permissions
  and no line. `--prune` also goes by a link's own name. Neither touches what it leads to, which may
  be a folder or nothing.
- `unpack` stops with 2 at a symbolic link in place of an icon's folder, and at one with an icon's
  name that leads to the resource, even by way of other links or to a hard link.
- If the disk makes one file of two icons, even of two aliases, `unpack` writes all the icons, names
  the later of the two, which is the one in that file, and exits with 2 without pruning.
- `--prune` prints `removed NAME` as it removes each file, with NAME relative to FOLDER, ordered and
  shown as in `diff`. With nothing to remove it prints nothing, and succeeds.
- `--prune` removes no pipe, socket or device. It removes just the folders that it empties, and so
  on upward, with no line. FOLDER stays, and so does a folder that an earlier run left empty.
- `--prune` removes nothing, and exits with 2, if it can't list a folder or write an icon, even if a
  stale a.png is what's in the way of a.png/b.png. So it does, having unpacked, if it would remove
  the resource, a hard link to it or a symbolic link that was given as RESOURCE, and it names that
  file. Otherwise it stops with 2 at the first file or folder that it can't remove, and names that.
- An interrupted `unpack` may leave only some icons, and a power cut may leave those incomplete.
  Running it again finishes the job, pruning included. Once it has succeeded, a power cut undoes
  nothing. It takes no lock, but two runs with the same resource can share a folder.

### Patches
- `diff` prints its lines once the patch is saved, with names shown as in `list`. The order is that
  of the names' bytes in a resource, where a byte that isn't UTF-8 is a private-use character.
- Another parent is no change, and a renamed icon is removed and added. With no difference, `diff`
  prints just the counts, writes a patch and exits with 0.
- If PATCH is standard output, under any name, the lines go to standard error, before the counts. A
  terminal or /dev/null counts as that only under the names /dev/stdout and /dev/fd/1. If standard
  error is the file or pipe that `diff` or `pack` saves to, nothing is printed there but a failure.
- A new picture in a patch is tried alone, from OLD's picture of any of its names, and from eight
  more look-alikes among OLD's pictures and the other new ones. Aliases count as one.
- A patch carries NEW whole where that's smaller, or where NEW's bytes aren't what this program
  writes for its pictures and parents.
- From Adwaita, a patch takes at most 4,000 bytes for one changed pixel in each icon of 512x512,
  1,500 for removing that folder, 20,000 for renaming 48x48 to 48, and 200 for no change. Applying
  each is quicker than packing Adwaita.

### Refusals
Each of these exits with 1, prints no lines, and writes and removes nothing.
- `unpack` refuses a resource with any damaged icon, but `get` still gives the icons that don't
  descend from that one, and `list` doesn't notice. All three refuse a file that's cut short.
- A resource is refused if any name in it doesn't end in .png, in any case, or has over 4,096 bytes,
  which counts as damage.
- A picture that's over the limits is refused by its stated dimensions, before anything is decoded,
  even in an old resource, and even if `get` asks for another icon. The message names the file, says
  "too large" and gives the limits.
- Every command refuses a resource with a name that no file could have, and `apply` refuses a patch
  that gives one. They say that a "name" is at fault, ahead of any other name's fault. That's a name
  whose private-use characters stand for bytes that are valid UTF-8, even those of U+FFFD.
- `diff` refuses an OLD or NEW that `unpack` would, for the same reason, and names the file. It and
  `apply` also refuse a name that's another's folder, as with a.png and a.png/b.png. `list` and
  `get` accept those, and `unpack` can't write both on any disk.
- `apply` says that a patch is for "another resource" if OLD is any other, even a damaged copy of
  the right one, unless it has a name that no file could have.
- A resource or a patch of another version is refused. Given one in place of the other, a command
  says that it "is a patch" or "isn't a patch".
