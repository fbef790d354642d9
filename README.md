# Icon Size Ladder

`ladder` is for a team that ships its icons in many sizes and themes. It packs a folder of PNG files
into one small file, called a *resource*, and gives every pixel back exactly. It predicts each
picture from another, which is its *parent*, and stores only how the two differ. It can also make a
small *patch* from one release's resource to the next.

## Pack some icons
Run these commands in this folder. The second draws six icons, in six sizes and three themes.

    stet build -o ladder
    python3 demo/draw_icons.py tmp/icons

    ./ladder pack tmp/icons tmp/icons.ladder
    ./ladder list tmp/icons.ladder
    ./ladder get tmp/icons.ladder dark/32/mail.png tmp/mail.png
    ./ladder unpack tmp/icons.ladder tmp/restored

`pack` takes the PNG files in and below a folder, and reports what it saved:

```text
108 pictures: 89,596 bytes as PNG, 37,092 each alone, 12,789 packed
```

`list` shows each icon's parent and its *cost*, which is the bytes that it adds to the resource,
apart from its name and dimensions. `get` writes one icon, and `unpack` writes them all. Each comes
back as an RGBA PNG with the same pixels, but with none of the original's other chunks, such as a
color profile.

`pack` tries each picture alone, and from the 8 others that look most like it, which are its
*candidates*. The option `--links N` changes that number, and one as large as the set finds the
cheapest of all choices of parents. Exact copies of a picture, or *aliases*, count as one candidate.

## Publish a release
Keep each resource that you publish, since a patch fits only the very bytes that it was made from.
This goes on from the example above.

    cp tmp/icons/dark/16/mail.png tmp/icons/light/16/mail.png
    mv tmp/icons/dark/64/done.png tmp/icons/dark/64/ok.png

    ./ladder pack tmp/icons tmp/next.ladder
    ./ladder diff tmp/icons.ladder tmp/next.ladder tmp/next.patch
    sha256sum tmp/next.ladder

`diff` prints a line for each name that differs, and then the counts on standard error:

```text
removed dark/64/done.png
added dark/64/ok.png
changed light/16/mail.png
1 added, 1 changed, 1 removed: the patch has 116 bytes
```

Given /dev/stdout as the patch, it writes just the patch there, and the lines go to standard error.

Publish the patch and the checksum, and the whole resource for new users. Whoever has the first
release then runs these commands:

    ./ladder apply tmp/icons.ladder tmp/next.patch tmp/mine.ladder
    sha256sum tmp/mine.ladder
    ./ladder unpack tmp/mine.ladder tmp/restored --prune

`apply` gives the new resource byte for byte, so the next release's patch applies to it. A patch
isn't signed, so it's the published checksum that shows whose icons these are.

`--prune` clears out what the release dropped, which here is dark/64/done.png. Once all the icons
are written, it removes every file or symbolic link in or below the folder whose name ends in .png,
in any case, and isn't exactly an icon's. **That includes PNG files that never came from a release,
so give the icons a folder of their own.** It prints a line for each, and the folders that it
empties go too. If it's interrupted, run it again.

## Exit codes
A command exits with 1 for a damaged or refused input, an unknown icon, or a patch that's for
another resource. It exits with 2 for a wrong command line, an output that's also an input, or a
file that can't be read, written or removed.

A name that only some disks can hold is no fault of the resource. So `unpack` exits with 2 on the
other disks, and `diff` and `apply` accept the name. Examples are a name with a part over 255 bytes,
and Mail.png beside mail.png on a disk that ignores case.

## Limits
- A picture may have at most 16,384 pixels a side, and 16,777,216 in all, as 4096x4096 does. Every
  command refuses a larger one.
- `pack` skips a symbolic link to a folder, with all the icons in that folder.
- `pack` stops with 2 at a symbolic link named .png that leads to itself or out of the folder, or at
  a relative one that leaves the folder and comes back.
- `pack` stops with 1 at an animated or invalid PNG file. That includes a Mac's ._a.png, a wrong
  checksum on a text chunk, and spare bytes after the pixels.
- `--prune` enters hidden folders. A file that it can't remove stops every run, until that's freed.
- Two runs of `--prune` at once, with different resources, can leave no icons, and both exit with 0.
- Packing time grows faster than the number of pictures, even with `--links 0`. So 25,000 small ones
  take seconds, and 200,000 take minutes.
- The number of pictures has no limit, so many large ones can use up the memory. Packing takes about
  10 bytes a pixel, or 4 for an alias. `unpack` and `diff` also hold a picture for each alias.
- A small resource can stand for many large pictures, at up to 16,384 pixels a byte. A forged
  resource or patch can use up the memory, and a forged patch can take minutes as well.

The program may write only to the files and folders on its command line. package.stet also says
`may read anything`, which is only for seeing which file a standard stream is, or where a symbolic
link leads.

## Sizes and times
Sizes are in bytes, and times are on four cores.

| Set | As PNG | Each alone | Packed | `pack` | `unpack` |
|-|-:|-:|-:|-:|-:|
| The demo, 108 pictures | 89,596 | 37,092 | 12,789 | 0.2 s | 0.1 s |
| The demo with 8 aliases of each, 972 pictures | 806,364 | 331,622 | 19,915 | 0.2 s | 0.1 s |
| GNOME's Adwaita, 4,847 pictures | 5,228,707 | 2,031,873 | 1,250,796 | 4.7 s | 0.6 s |
| Its 512x512, 74 pictures | 1,430,693 | 476,355 | 358,422 | 2.1 s | 0.4 s |
| With 40 aliases of each, 3,034 pictures | 58,658,413 | 19,509,220 | 427,656 | 4.1 s | 2.1 s |

Pure noise grows by 2%, and for each candidate it takes 4 more bytes a pixel, and one core about 4 s
a megapixel. A prediction reads all of its parent, so one picture that's 4,096 pixels square adds
10 s to packing a thousand small ones, if they all try it.

| A patch from Adwaita | Size | `diff` | `apply` |
|-|-:|-:|-:|
| No change | 91 | 2.7 s | 1.2 s |
| The middle pixel of each of the 74 icons in 512x512 | 2,534 | 4.8 s | 1.3 s |
| Removing 512x512 | 292 | 1.9 s | 0.9 s |
| Renaming 48x48 to 48 | 14,129 | 2.7 s | 1.2 s |

For the second of those, `diff` takes about 520 MB, and `apply` 240 MB.

## What's proved, and what's only tested
**These rules are checked on every run.** The coder and the search aren't proved right, so a command
checks its own answer, and it's proved that nothing is saved without that check. If the check failed
in `pack` or `diff`, the program would panic. That it never does is only tested.
- A resource from `pack` decodes to exactly the names and pixels that were read.
- No other choice among the candidates would cost less, and no picture costs more than if this
  program coded it alone. That's so in a resource, and of the pictures that are picked for a patch.
- A patch from `diff` gives exactly the new resource's bytes.
- `apply` takes and gives only the resources whose SHA-256 digests are in the patch. Whoever made
  the patch, every icon in the result decodes.
- A patch and each decoded picture match their CRC-32. That catches accidents, but not a forger.

**These rules are proved.**
- A resource that's accepted, even a forged one, has no cycle and no missing parent. Each name is
  one that a file could have, ends in .png, stays inside the folder and appears once.
- Reading a PNG file, a resource or a patch never panics, whatever its bytes are, and nor does
  decoding a picture. No picture that's over the limits is decoded.
- `get` decodes only the icon and its ancestors, and gives the same picture as `unpack`.
- `pack`, `get`, `diff` and `apply` save only to the file that you named. The last three first make
  sure that it isn't an input.
- `unpack` writes nothing until every icon is decoded. If it succeeds, it has saved each one under
  its own name, in the folder that you named.
- Nothing is removed without `--prune`, or until every icon is saved and synced. `--prune` removes
  no file whose name is an icon's or doesn't end in .png. If it succeeds, and the folder's listing
  had every icon's exact name, it has removed all the other PNG files in that listing.
- `diff` finds just the names that were added, changed or removed. It picks no picture for a patch
  twice, and none that the old resource has. No patch is over 200 bytes larger than the new
  resource.

**Everything else is only tested,** including these rules.
- PNG files are found, read and written exactly, and resources from version 1 still decode.
- The scaler agrees with a plain version, the candidates are look-alikes, and counting aliases as
  one loses no cheaper choice.
- A patch carries the pictures that were picked, or else the whole resource if that's smaller.
- The bytes that a command saves are those that reach the disk or the stream. A crash leaves the old
  resource or patch or the whole new one, and running `unpack` again finishes its job.
- `pack` and `unpack` don't overwrite or remove their input. `unpack` relies on Stet's library to
  write and remove through no symbolic link, and to list the whole folder.
- `unpack` notices a disk that makes one file of two icons, and `--prune` keeps an icon that a disk
  spells another way. Such disks, like crashes and power cuts, are only simulated.
- A damaged list of icons is refused. `apply` as a whole never panics, and `unpack` can write every
  name that it gives.
- The printed lines, messages and exit codes are right.

## Working on it
| Job | Where it is in src/ |
|-|-|
| The command line, and each command's steps | main.stet |
| Everything that touches files | disk/ |
| Finding aliases, and picking candidates by their thumbnails | repeats.stet, candidates.stet |
| Measuring each prediction, by really coding the picture that way | packing.stet |
| Coding a picture, by learned colors and forecasts that follow edges | codec.stet |
| Finding the cheapest tree of parents, by Edmonds' algorithm | tree.stet |
| Getting icons back, and checking a new resource | decoding.stet, checking.stet |
| The two file formats, and the rules for names | resource.stet, patch.stet, name_checks.stet |
| Making and applying a patch | release.stet, delta.stet |

In the code that packs, as in `--links`, a "link" is a prediction. A picture's coded bytes depend
only on it and its parent. So a patch carries just the pictures that the old resource lacks, and the
names and parents that differ, and `apply` codes every picture again.

To check a change, run `stet prove --thorough` and `stet test --thorough --scripts`. A module's
tests are beside it, src/commands tests the commands on a simulated machine, and the scripts in
test/ run the built program. Run slow/adwaita.py by hand, to check the sizes and times of real
patches. NOTES.md has the rules that must always hold, and the finer ones that aren't given here.
