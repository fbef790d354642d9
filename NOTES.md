# Notes

## Open questions about the spec
- **Is a picture more than its pixels?** The spec promises every channel of every pixel, so that is
  what's kept, with the file's name. A PNG's other chunks (text, gamma, color profile) are dropped.
- **Does "integer scaling" mean whole factors, or integer arithmetic?** Real ladders have steps such
  as 32 to 24, so any ratio is allowed, and is worked out in integers. A whole factor then repeats
  each pixel, or averages each block.
- **Which links are candidates?** Measuring every pair takes too long for thousands of pictures, so
  each picture is tried against those that look most like it. `--links` says how many.

## Rules that must always hold
1. I get every channel of every pixel back exactly, even the color under a transparent pixel.
2. No icon depends on itself, directly or through others.
3. No other choice among the candidate links would cost less in total.
4. No icon costs more than it would if it were stored alone.
5. To get one icon, only it and its ancestors are decoded.
6. A damaged file gives me an error, never a wrong picture or a crash.
7. Unpacking writes nothing outside the folder that I named, and no command overwrites its input.
