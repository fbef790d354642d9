# Icon Size Ladder

`ladder` packs all the sizes and themes of a set of icons into one small file, and loses nothing. It
predicts each picture from another, and stores only how it differs.

    stet build -o ladder                    # build it
    python3 demo/draw_icons.py tmp/icons    # six icons, in six sizes and three themes

    ./ladder pack tmp/icons tmp/icons.ladder
    ./ladder list tmp/icons.ladder          # the tree, and what each icon costs
    ./ladder get tmp/icons.ladder dark/32/mail.png tmp/mail.png
    ./ladder unpack tmp/icons.ladder tmp/restored

`pack` takes the PNG files in and below a folder, however they're named. It tries each one alone and
from the 8 others that look most like it. `--links N` changes that number, and one as large as the
set gives the cheapest of all trees. Exact copies of a picture count as one, and may also be stored
from the first of them. What comes back is an RGBA PNG with the same name and pixels, but none of
the original's other chunks, such as a color profile.

A picture may have at most 16,384 pixels a side, and 16,777,216 in all, as 4096x4096 and 16384x1024
do. Every command refuses a larger one. The number of pictures has no limit, so many large pictures,
or a forged catalog or patch, can still use up the memory.

The exit code is 1 for a damaged or refused input or an unknown icon, and 2 for a wrong command line
or a file that can't be read or written. A name that only some disks can hold, such as one with a
part over 255 bytes, is the disk's refusal and no fault of the resource. So `unpack` exits with 2 on
such a disk, and `diff` and `apply` accept the name. It's the same with Mail.png and mail.png, on a
disk that ignores case and so makes one file of them. A name that no file could have, which takes a
forger, is refused by every command with 1.

| Set | As PNG | Each alone | Packed | `pack` | `unpack` |
|-|-:|-:|-:|-:|-:|
| The demo, 108 pictures | 89,596 | 37,092 | 12,789 | 0.2 s | 0.1 s |
| The demo with 8 copies of each, 972 pictures | 806,364 | 331,622 | 19,915 | 0.2 s | 0.1 s |
| GNOME's Adwaita, 4,847 pictures | 5,228,707 | 2,031,873 | 1,250,796 | 4.7 s | 0.6 s |
| Its 512x512, 74 pictures | 1,430,693 | 476,355 | 358,422 | 2.1 s | 0.4 s |
| With 40 aliases of each, 3,034 pictures | 58,658,413 | 19,509,220 | 427,656 | 4.1 s | 2.1 s |

Sizes are in bytes, and times are on four cores. All the pictures are held in memory, and packing
takes about 10 bytes a pixel, or 4 for a copy, which isn't coded again. These cost more:
- Pure noise grows by 2%. For each link, it takes 4 more bytes a pixel, and one core about 4 s a
  megapixel.
- A link reads all of its parent. So one picture that's 4,096 pixels square adds 10 s to packing a
  thousand small ones, if they all try it.

## A release, from start to end
Keep each resource that you publish, since a patch fits only the very bytes that it was made from.

    ./ladder pack tmp/icons tmp/1.ladder                        # the release that users have

    cp tmp/icons/dark/16/mail.png tmp/icons/light/16/mail.png   # edit the icons
    mv tmp/icons/dark/64/done.png tmp/icons/dark/64/ok.png

    ./ladder pack tmp/icons tmp/2.ladder
    ./ladder diff tmp/1.ladder tmp/2.ladder tmp/1-2.patch
    sha256sum tmp/2.ladder

`diff` prints a line for each name that differs, and then the counts on standard error:

    removed dark/64/done.png
    added dark/64/ok.png
    changed light/16/mail.png
    1 added, 1 changed, 1 removed: the patch has 116 bytes

Given /dev/stdout as the patch, it writes just the patch there, so that can be piped into `apply`.
The lines then go to standard error too.

Publish the patch and the checksum, and the whole resource for new users. Whoever has the first
release then runs:

    ./ladder apply tmp/1.ladder tmp/1-2.patch tmp/mine.ladder
    sha256sum tmp/mine.ladder                                   # it's the published one

That's the new resource byte for byte, so the next release's patch applies to it. A patch isn't
signed, so it's the published checksum that shows whose icons these are. Given another resource or a
damaged patch, `apply` exits with 1 and leaves any old output as it was. Neither command writes over
one of its inputs, which exits with 2.

Last, they unpack it over the icons that they have, and clear out those that the release dropped:

    ./ladder unpack tmp/mine.ladder tmp/restored --prune        # removed dark/64/done.png

An alias that's installed as a symbolic link becomes an ordinary file, and what it led to isn't
touched. A link to the resource, or one in place of an icon's folder, is refused with 2.

Once all the icons are written, `--prune` removes every file or link in or below the folder whose
name ends in .png, in any case, and isn't an icon's. That includes PNG files that never came from a
release, so give the icons a folder of their own. It prints a line for each, and the folders that it
empties go too. If something can't be removed, it names that and exits with 2. After that or an
interruption, run it again to remove the remaining files.

### What patches cost
| From Adwaita, which packs to 1,250,796 | Patch | `diff` | `apply` |
|-|-:|-:|-:|
| No change | 91 | 2.7 s | 1.2 s |
| The middle pixel of each of the 74 icons in 512x512 | 2,534 | 4.8 s | 1.3 s |
| Removing 512x512 | 292 | 1.9 s | 0.9 s |
| Renaming 48x48 to 48 | 14,129 | 2.7 s | 1.2 s |

There `diff` takes about 530 MB, and `apply` 160 MB. slow/adwaita.py measures the sizes and times.

## How it works
1. **Candidates** are picked by thumbnail: larger and smaller pictures that look alike, and those of
   the same size with the same outline (src/candidates.stet).
2. **Each link is measured** by really coding the picture that way (src/codec.stet). The parent is
   scaled in integers. A table learns what each of its colors becomes (src/recall.stet). Any pixel
   that's still unknown is coded by mixing forecasts, each trusted by how well it has followed the
   nearby edges (src/forecast.stet).
3. **The cheapest tree** of those links is found by Edmonds' algorithm (src/tree.stet).
4. **The file** has an index, and then a body for each picture (src/resource.stet).

A body depends only on its picture and its parent's. So **a patch** carries just the pictures that
the old resource lacks, and the names and parents that differ, and `apply` codes all the bodies
again (src/delta.stet). Each new picture is tried alone, from the old picture of the same name, and
from 8 look-alikes, and the same search finds the cheapest tree. A patch carries the new resource
whole where that's smaller, or where coding it again wouldn't give its bytes.

## What's proved, checked and tested
An icon's cost is the bytes that it adds to the file, apart from its name and dimensions. Its body
is its coded pixels, and the index is everything in the file but the bodies.

What's proved of the files that `pack`, `get`, `diff` and `apply` save stops just short of the disk.
That their last step writes those bytes is only tested.

**Checked on every `pack`.** The coder and the search aren't proved right, so `pack` checks them. If
either went wrong, it would panic and write nothing. That it never does is only tested. It's proved
that no file is saved without those checks, and that they mean all this of the saved file:
- It decodes to exactly the names and pixels that were read, whether by `unpack` or by `get`.
  Finding, reading and writing the PNG files are only tested.
- Its dependencies have no cycle, and no other tree of the candidate links would cost less
  (src/cost_rules.stet). Picking the candidates is only tested, and so is that counting copies as
  one loses no cheaper tree.
- No icon costs more in it than if this program coded it alone. It can cost more than its PNG file.

**Checked on every `get` and `unpack`.** The index, and each picture that's decoded, is compared
with its CRC-32. That catches accidents, but not a forger.

**Proved.**
- A file that `pack` writes has the size of its icons' costs, plus an amount that depends only on
  their names, dimensions and bit depths.
- Reading a PNG file or a resource's index never panics, whatever its bytes are. It can still run
  out of memory, since both are deflated.
- No picture that's over the limits is decoded, from a resource or from a PNG file.
- Decoding a picture never panics, whatever its body and its parent's pixels are, and nor does
  decoding all of a resource's. That writing a PNG never panics is only tested.
- A resource that's accepted has no cycle, no missing parent, no name twice, and no name that starts
  with `/`, has a `..` part or is over 4,096 bytes, even if it was forged. Each name is spelled as a
  folder's listing would spell some string of bytes, so no two names have the same bytes.
- `get` decodes only the icon and its ancestors, so damage to other icons' bodies doesn't stop it.
  It gives the same picture as `unpack`. It does need the index, and refuses a file that's cut
  short.
- `unpack` doesn't open its folder until all the icons have been decoded. If it succeeds, it has
  saved each one under its own name. It has then checked that no two of them are one file. That
  the check notices, as on a disk that ignores case, is only tested, and such a disk is simulated.
- `unpack` saves only to names that end in .png, even from a forged resource. It writes only in the
  folder that you named, and relies on Stet's library to write through no link. The library saves by
  way of a hidden file, which a crash can leave until that icon is unpacked again.
- `pack` and `get` save only to the file that you named, and `get` first makes sure that it isn't
  the resource.

**Only tested.**
- PNG files are read exactly. Every color type, depth and filter, interlaced or not, is compared
  with a plain writer that shares only the deflate and CRC libraries with the reader
  (src/plain_png.tests). The files that are written read back, and the 8-bit ones are also read by
  Python.
- Files that version 1 wrote still decode. Those in test/version_1 have 176 pictures, from 1 to 300
  pixels wide, with steps such as 32 to 24, themes and 16-bit channels.
- Forty aliases of each large icon take `pack` at most six times as long (test/alias_time.py).
- The scaler agrees with a plain version, and the search with trying every tree.
- Pictures at the limits come back, and larger ones are refused in little memory. A small valid file
  can still stand for many large pictures, at up to 16,384 pixels a byte, and so use up the memory.
- `pack` and `unpack` don't overwrite their input, even through a link, and a crash during `pack`
  leaves the old resource or the new one. After a crash during `unpack`, running it again finishes
  the job, and once it has succeeded the icons survive a power cut.
- `unpack` replaces a link that has an icon's name, and changes nothing outside its folder, on
  random folders with links of every kind (test/links.py).

### Pruning
**Proved.**
- Nothing is pruned without `--prune`, or until every icon has been decoded and saved, and the
  folder synced. So a resource that's refused removes nothing.
- It removes no file whose name doesn't end in .png, and none whose name is exactly an icon's. It
  works only through the folder that you named, and relies on Stet's library to follow no link and
  to remove only empty folders.
- If it succeeds, and its listing of the folder had every icon under its exact name, it has removed
  all the other PNG files and links in that listing. That the listing is complete is only tested.

**Only tested.**
- The lines that it prints, which folders go, and that all else is left as it was. Those are
  compared with a plain model, on random folders with links and odd names (test/prune.py).
- It doesn't remove the resource, or an icon that a disk which ignores case lists under another
  spelling. Such a disk is only simulated.
- After a failure, a crash or a power cut, running it again removes the remaining stale files,
  though a folder that was emptied just then may stay. Once it has succeeded, a power cut brings
  none back.

### Patches
**Checked on every `diff`.** It applies its own patch, and would panic and write nothing if that
didn't give exactly the new resource's bytes. It's proved that no patch is saved without that check.
That it never fails is only tested.

**Checked on every `apply`.** It's proved that nothing is saved unless all of these hold:
- The patch matches its CRC-32, and the old resource and the result match the two SHA-256 digests in
  it. So a patch from `diff` takes no other resource and gives no other, short of a collision.
- Whoever made the patch, the result's index is accepted and every icon in it decodes, so it has all
  that's proved above of an accepted resource.

That `unpack` can write every such name, on a disk that can hold it, is only tested. So is that no
name is another's folder.

**Proved.**
- No patch is over 200 bytes larger than the new resource.
- The changes that `diff` finds are just the names that were added, changed or removed, in order.
  That each is printed once, and how it's shown, are only tested.
- The pictures that are picked for a patch include none that the old resource has, under any name,
  and none twice.
- None of those costs more than it would alone, and no other tree of their candidate links would
  cost less. As in `pack`, that rests on a check on every call. Picking the candidates is only
  tested, and so is choosing between that tree and the whole resource.
- Reading a patch never panics, whatever its bytes are. Nor does applying its edits, or decoding or
  coding any one picture, whatever numbers and parents it gives. No picture that's over the limits
  is decoded. That the rest of `apply` never panics is only tested, and it can run out of memory.
- `diff` and `apply` save only to the file that you named, and first make sure that it's neither of
  their inputs.

**Only tested.**
- Patches for Adwaita keep to their budgets of size and time (slow/adwaita.py, run by hand).
- The same two resources give the same patch, on one core or on many.
- Each refusal has its message and exit code, and prints no lines. A patch is refused if it's cut
  short anywhere, or if a bit in any one byte is flipped.
- A patch that goes to a standard stream has just the bytes that a file would get (test/streams.py).
- A crash leaves the old patch or resource, or the whole new one.
