# Icon Size Ladder

`ladder` packs all the sizes and themes of a set of icons into one small file, and loses nothing. It
predicts each picture from another, and stores only how it differs.

    stet build -o ladder                    # build it
    python3 demo/draw_icons.py tmp/icons    # six icons, in six sizes and three themes

    ./ladder pack tmp/icons tmp/icons.ladder
    ./ladder list tmp/icons.ladder          # the tree, and what each icon costs
    ./ladder get tmp/icons.ladder dark/32/mail.png tmp/mail.png
    ./ladder unpack tmp/icons.ladder tmp/restored

`pack` takes the PNG files in and below a folder, however they're named. It tries each one alone and
from the 8 others that look most like it. `--links N` changes that number, and one as large as the
set gives the cheapest of all trees. Exact copies of a picture count as one, and may also be stored
from the first of them. What comes back is an RGBA PNG with the same name and pixels, but none of
the original's other chunks, such as a color profile.

A picture may have at most 16,384 pixels a side, and 16,777,216 in all, as 4096x4096 and 16384x1024
do. Every command refuses a larger one. The number of pictures has no limit, so many large pictures,
or a forged catalog, can still take much memory.

The exit code is 1 for a damaged or refused input or an unknown icon, and 2 for a wrong command line
or a file that can't be read or written.

| Set | As PNG | Each alone | Packed | `pack` | `unpack` |
|-|-:|-:|-:|-:|-:|
| The demo, 108 pictures | 89,596 | 37,092 | 12,789 | 0.2 s | 0.1 s |
| The demo with 8 copies of each, 972 pictures | 806,364 | 331,622 | 19,915 | 0.6 s | 0.1 s |
| GNOME's Adwaita, 4,847 pictures | 5,228,707 | 2,031,873 | 1,250,796 | 4.7 s | 0.6 s |

Sizes are in bytes, and times are on four cores. All the pictures are held in memory, and packing
takes about 10 bytes a pixel. These cost more:
- Pure noise grows by 2%. For each link, it takes 4 more bytes a pixel, and one core about 4 s a
  megapixel.
- A link reads all of its parent. So one picture that's 4,096 pixels square adds 10 s to packing a
  thousand small ones, if they all try it.

## How it works
1. **Candidates** are picked by thumbnail: larger and smaller pictures that look alike, and those of
   the same size with the same outline (src/candidates.stet).
2. **Each link is measured** by really coding the picture that way (src/codec.stet). The parent is
   scaled in integers. A table learns what each of its colors becomes (src/recall.stet). Any pixel
   that's still unknown is coded by mixing forecasts, each trusted by how well it has followed the
   nearby edges (src/forecast.stet).
3. **The cheapest tree** of those links is found by Edmonds' algorithm (src/tree.stet).
4. **The file** has an index, and then a body for each picture (src/resource.stet).

## What's proved, checked and tested
**Checked on every `pack`.** The coder and the search aren't proved right, so `pack` checks them. If
either went wrong, it would panic and write nothing. That it never does is only tested. It's proved
that no file is saved without those checks, and that they mean all this of the saved file:
- It decodes to exactly the names and pixels that were read, whether by `unpack` or by `get`.
  Finding, reading and writing the PNG files are only tested.
- Its dependencies have no cycle, and no other tree of the candidate links would cost less
  (src/cost_rules.stet). Picking the candidates is only tested, and so is that counting copies as
  one loses no cheaper tree.
- No icon costs more in it than that icon would if it were coded alone.

**Checked on every `get` and `unpack`.** The index, and each picture that's decoded, is compared
with its CRC-32. That catches accidents, but not a forger.

**Proved.**
- A file that `pack` writes has the size of its icons' costs, plus an amount that depends only on
  their names, dimensions and bit depths.
- Reading a PNG file or a resource's index never panics, whatever its bytes are. It can still run
  out of memory, since both are deflated.
- No picture that's over the limits is decoded, from a resource or from a PNG file.
- Decoding a picture never panics, whatever its body and its parent's pixels are. That `unpack`
  decodes each parent before its children, and that writing a PNG never panics, are only tested.
- A resource that's accepted has no cycle, no missing parent, no name twice, and no name that starts
  with `/`, has a `..` part or is over 4,096 bytes, even if it was forged.
- `get` decodes only the icon and its ancestors, so damage to other icons' bodies doesn't stop it.
  It gives the same picture as `unpack`.
- `unpack` doesn't open its folder until all the icons have been decoded. If it succeeds, it has
  saved each one under its own name. It saves to no name that doesn't end in .png, even from a
  forged resource. It writes only through that folder, and relies on Stet's library to follow no
  link. The library saves by way of a hidden file, which a crash can leave until the next `unpack`.
- `pack` and `get` save only to the file that you named, and `get` first makes sure that it isn't
  the resource. That the last step hands all the bytes to Stet's library is only tested.

**Only tested.**
- PNG files are read exactly. Every color type, depth and filter, interlaced or not, is compared
  with a plain writer that shares only the deflate and CRC libraries with the reader
  (src/plain_png.tests). The files that are written read back, and the 8-bit ones are also read by
  Python.
- Files that version 1 wrote still decode. Those in test/version_1 have 176 pictures, from 1 to 300
  pixels wide, with steps such as 32 to 24, themes and 16-bit channels.
- The scaler agrees with a plain version, and the search with trying every tree.
- Pictures at the limits come back, and larger ones are refused in little memory. A small valid file
  can still stand for many large pictures, at up to 16,384 pixels a byte, and so use up the memory.
- `pack` and `unpack` don't overwrite their input, even through a link, and a crash during `pack`
  leaves the old resource or the new one. After a crash during `unpack`, running it again finishes
  the job, and once it has succeeded the icons survive a power cut.
