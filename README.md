# Icon Size Ladder

`ladder` packs all the sizes and themes of a set of icons into one small file, and loses nothing. It
predicts each picture from another, and stores only how it differs.

    stet build -o ladder                    # build it
    python3 demo/draw_icons.py tmp/icons    # six icons, in six sizes and three themes

    ./ladder pack tmp/icons tmp/icons.ladder
    ./ladder list tmp/icons.ladder          # the tree, and what each icon costs
    ./ladder get tmp/icons.ladder dark/32/mail.png tmp/mail.png
    ./ladder unpack tmp/icons.ladder tmp/restored

`pack` takes the PNG files in and below a folder, however they're named. It tries each one alone and
from the 8 others that look most like it. `--links N` changes that number, and one as large as the
set tries every pair. What comes back is an RGBA PNG with the same name and pixels, but none of the
original's other chunks, such as a color profile.

The exit code is 1 for a damaged input or an unknown icon, and 2 for a wrong command line or a file
that can't be read or written.

| Set | As PNG | Each alone | Packed | `pack` | `unpack` |
|-|-:|-:|-:|-:|-:|
| The demo, 108 pictures | 89,596 | 37,092 | 12,789 | 0.2 s | 0.1 s |
| GNOME's Adwaita, 4,847 pictures | 5,228,707 | 2,031,873 | 1,252,813 | 4.7 s | 0.6 s |

Sizes are in bytes, and times are on four cores. All the pictures are held in memory, and packing
takes about 10 bytes a pixel. The worst case is pure noise, which grows by 2% and takes one core
about 4 s a megapixel for each link.

## How it works
1. **Candidates** are picked by thumbnail: larger and smaller pictures that look alike, and those of
   the same size with the same outline (src/candidates.stet).
2. **Each link is measured** by really coding the picture that way (src/codec.stet). The parent is
   scaled in integers. A table learns what each of its colors becomes (src/recall.stet). Any pixel
   that's still unknown is coded by mixing forecasts, each trusted by how well it has followed the
   nearby edges (src/forecast.stet).
3. **The cheapest tree** of those links is found by Edmonds' algorithm (src/tree.stet).
4. **The file** has an index, and then a body for each picture (src/resource.stet).

## What's proved, checked and tested
**Checked on every `pack`, by a check that's proved.** The dependencies have no cycle, no other tree
of the measured links costs less, and no icon costs more than its measured cost alone. If the search
ever got that wrong, `pack` would panic and write nothing. That it never does is only tested, and so
is that the measured costs are the bytes in the file.

**Checked on every run.** Before `pack` writes a file, it decodes it and compares every pixel with
those that it read. `get` and `unpack` compare each picture that they decode with its CRC-32.

**Proved.** A resource that's accepted has no cycle and no missing parent, even if it was forged.
`unpack` doesn't open its folder until all the icons have been decoded.

**Only tested.**
- PNG files are read and written correctly, and the coder and the scaler are right.
- `get` needs no bodies but those of the icon and its ancestors.
- Damaged files are refused without a panic. A small valid file can still stand for a huge picture,
  at up to 16,384 pixels a byte, and so use up the memory.
- `unpack` stays inside its folder, no command overwrites its input, and a crash during `pack`
  leaves the old resource or the new one.
