# Notes

## Open questions about the spec
None.

## Rules that must always hold
1. I get every channel of every pixel back exactly, even the color under a transparent pixel, and
   under each of a picture's names.
2. No icon depends on itself, directly or through others.
3. No other choice among the candidate links would cost less in total.
4. No icon costs more than it would if it were stored alone.
5. To get one icon, only it and its ancestors are decoded.
6. A damaged file gives me an error, never a wrong picture or a crash.
7. Unpacking writes nothing outside the folder that I named, and no command overwrites its input.
8. Unpacking never creates or replaces a file whose name doesn't end in .png, whoever made the
   resource.
9. No command decodes a picture over the limits, and no damaged or forged body of one within them
   crashes it.

## Other rules
- A picture is its pixels and its name. A PNG's other chunks (text, gamma, color profile) are
  dropped.
- Scaling is at any ratio, in integer arithmetic. A whole factor repeats each pixel, or averages
  each block.
- "Alone" means by this coder, and not as its PNG file. Noise or a repeating texture can cost more
  than its PNG.
- An icon's cost is all the bytes that it adds to the file, apart from its name and dimensions: its
  body, the body's size, its parent's number and its checksum.
- A PNG with 16-bit channels comes back with 16, and any other with 8. Gray and palette files come
  back as RGBA.
- `pack` takes files whose names end in .png, in any case, and says which others it skipped. It
  fails if there are none, or if one is invalid or animated.
- A PNG whose palette or transparency is repeated or out of place is invalid, and so is one with
  more alphas than palette entries. Readers disagree on what its pixels are.
- A link to a PNG file inside the folder is packed as a copy. A link to a folder or to nothing is
  skipped, and a .png link that leads out of the folder is an error.
- A picture's candidates are those that look most like it, and there are eight by default.
- Pictures with the same dimensions, bit depth and pixels are copies, whatever their files' bytes
  are, and count as one candidate. The depth is the one that comes back, 8 or 16.
- With `--links N`, a picture is tried from N that differ from it and from each other, or from all
  if there are fewer. Of a set of copies, the first by name is the one that's tried as a parent, and
  the rest are also tried from it, which doesn't use up one of their N.
- `--links 0` stores every picture alone, even a copy, and an N as large as the set gives the
  cheapest of all trees.
- The same pictures, names and `--links` give the same file, on any number of cores.
- `unpack` replaces files of the same names, leaves others alone, and follows no link. If it's
  interrupted, only some icons may be there, and running it again finishes the job. Until then,
  a power cut may have left some of those files empty or incomplete.
- A resource with any damaged icon can't be unpacked, but `get` still gives the icons that don't
  descend from that one. `list` reads only the index, so it doesn't notice a damaged icon.
- `unpack`, `get` and `list` refuse a resource in which any name doesn't end in .png, in any case.
  They exit with 1, and write nothing.
- `pack` refuses a PNG that's over README.md's limits by its stated dimensions, before it inflates
  any pixels. It names the file, and leaves any old resource as it was.
- `unpack`, `get` and `list` refuse a resource that lists such a picture, even an old resource, and
  even if `get` asks for another icon. They decode nothing and write nothing. Like `pack`, they exit
  with 1, say that the picture is "too large", and give the limits.
- An icon's name has at most 4,096 bytes, and a resource with a longer one is refused as damaged.
- A resource of another version is refused. The models' constants are part of the format.
