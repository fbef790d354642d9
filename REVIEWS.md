# Reviews

## 2027-01-07, of 9d9f214

### Bugs, worst first
1. **On a disk that ignores case, `unpack` loses an icon and reports success.**
   - Input: a resource with Mail.png and mail.png, which are different pictures, as `pack` makes on
     Linux. Run `unpack r out`, without `--prune`. This was seen on the simulated disk that
     src/main.tests uses (`disk.ignores_case = true`), and not on a real one.
   - Right: name the icon and exit with 2, as it does with `--prune`. Rule 1 of NOTES.md promises
     each name its own pixels, and a name that the disk can't hold is to exit with 2.
   - It did: printed nothing and exited with 0. The folder has one file, and out/Mail.png gives
     mail.png's pixels.
2. **`diff` to standard output gives a damaged patch, and reports success.**
   - Input: two resources that differ in any icon, and `diff r1 r2 /dev/stdout > p`, or
     `diff r1 r2 /dev/stdout | ladder apply r1 /dev/stdin out`.
   - Right: a patch that applies (rule 10), or a refusal to write there. What `pack` and `apply`
     write to /dev/stdout can be piped into `unpack`.
   - It did: said "the patch has 177 bytes" and exited with 0, but p had 228, which were the patch
     and then the `changed` and `removed` lines. `apply` says that it's "damaged or cut short".
3. **A forged patch makes `apply` write a resource that doesn't unpack on any disk.**
   - Input: with test/forge.py, a patch that carries this resource whole, for any `old`:

         names = ["a.png", "\U0010fec3\U0010fea9.png"]
         record = b"\0\0" + zlib.crc32(bytes(4)).to_bytes(4, "little")
         new = forge.index([(name, 1, 1, 0) for name in names], record * 2)
         patch = forge.patch(old, new, b"\0" + new)

     The two private-use characters stand for the bytes C3 and A9, which together are valid UTF-8.
   - Right: `apply` exits with 1 and writes nothing (rule 12). The exception for names that only
     some disks hold doesn't cover it, since strace shows that no disk is ever asked for this name.
   - It did: `apply` saved it and exited with 0, and `diff` and `list` accept such a name too.
     `unpack` wrote a.png, said "the path or the operation is invalid" and exited with 2.
4. **Aliases of large icons make `pack` take minutes.**
   - Input: Adwaita's folder 512x512, with 40 symbolic links beside each of its 74 icons.
   - Right: seconds, since there are still just 74 different pictures. Without the links it takes
     3.4 s, and unpacking all 3,034 names takes 2.8 s.
   - It did: took 124 s and 6.5 GB on four cores. With 8 links each, as in the ticket on aliases,
     it took 28 s.

### For the owner to decide
Each was seen, and each is or could be deliberate.
1. **An alias that's a link stops `unpack`, if the release still has its name.** Copy a folder in
   which email.png is a link to mail.png, and unpack its next release over the copy. It stops there
   with 2, leaving old and new icons mixed and nothing pruned, and does so again until the link is
   removed by hand. The ticket counts such a link as a file, and files are replaced, but it also
   says that unpacking stays as it is. Should the link be replaced?
2. **Two runs of `--prune` with different resources can leave no icons, and both exit with 0.**
   With 3,000 names each and none shared, the folder was left with no files in five tries of five.
   NOTES.md allows it, but it's against rule 13, and README.md doesn't warn of it.
3. **`--prune` goes into other projects below FOLDER,** and into hidden folders. It removed
   site/photo.PNG and site/.git/x.png, as the ticket asks. So a mistaken FOLDER loses every PNG
   below it, and there's no way to see the list first.
4. **`pack` refuses a link that leaves the folder and comes back in,** such as icons/email.png to
   ../icons/mail.png, though it packs an absolute link to the same file. It exits with 2, and says
   "access is denied" after advice about package.stet that a user can't follow. NOTES.md can be read
   either way.
5. **A stale a.png blocks a new a.png/b.png,** and the reverse, until it's removed by hand.
   NOTES.md says so.
6. **An interrupted `unpack` can leave a hidden file for good,** such as .1.png.HEX.saving~.
   Unpacking the same resource clears it. If the next release has dropped that folder, both the
   file and the folder stay, even with `--prune`.

### Tried, with nothing wrong
- 4,936 real PNG files, with Adwaita and Go's test pictures among them, came back with the pixels
  that Go's reader finds. So did 16-bit pictures at the limits, compared in Python.
- A chain of about 400 random releases, with copies, near copies, both depths, odd names and several
  values of `--links`, went through `pack`, `diff`, `apply`, `unpack --prune` and `get`. The lines,
  bytes, pixels and folders matched a plain model.
- About 6,000 altered patches with correct checksums were refused, or gave the right resource. 400
  resources that were cut short or had a bit flipped were refused, and removed nothing.
- `--prune` was sent a kill or an interrupt 30 times and run again, and was run three at once with
  one resource. It also unpacked and pruned a name that's 2,045 folders deep.
- 60,000 small pictures with many ties packed in 19 s, and a chain of 20,000 near copies in 4 s.
- Resources and patches were read from pipes, and `--prune` was given a full standard output.

Not tried: a real power cut, and a user who lacks permissions.

## 2027-01-08, of d0592d2
This looked where the review above didn't. The code is the same, so that review's findings stand.

### Bugs, worst first
Both are small, and neither loses data.
1. **A very large set takes minutes to pack, even with `--links 0`.**
   - Input: the 713 PNG icons in Adwaita's 16x16, in 280 folders that each add another constant to
     red, green and blue. That's 199,640 pictures, and 57 MB. Run `pack icons r --links 0`.
   - Right: about 12 s. The number of pictures has no limit, each is stored alone, and an eighth of
     the set takes 1.5 s.
   - It did: took 116 s on four cores. With no option it took 118 s, against 2.7 s for an eighth.
     Unpacking took 8.5 s. README.md's list of what costs more doesn't have this.
2. **A link to itself stops `pack`.**
   - Input: a folder with a.png and a subfolder t, where t/a.png is a link to `a.png`, and so to
     itself. That's what the common slip `ln -s a.png t/` makes.
   - Right: say that it's skipped, pack the rest and exit with 0. NOTES.md says that a link to
     nothing is skipped, as t/a.png is if it points to a missing b.png.
   - It did: said "in/t/a.png: the path or the operation is invalid", and exited with 2.

### For the owner to decide
Each was seen, and each is or could be deliberate.
1. **One file that can't be removed keeps every stale file after it.** With stale j.png, k/x.png and
   z.png, and `chattr +i` on k/x.png, `--prune` removed j.png and exited with 2. Running it again
   removed nothing, and z.png went only once k/x.png was freed. The ticket and README.md say that
   running it again removes the remaining files. Should it go on past such a file?
2. **`pack` leaves out the icons in a linked folder, and exits with 0.** If dark/16 is a link to
   ../light/16, the resource has no dark/16/a.png. All it says is "skipped dark/16, which isn't a
   PNG file", just as for an SVG file. NOTES.md allows it, but themes share whole sizes that way.
3. **A small forged patch can keep `apply` busy for minutes.** One of 168 KB, with a 4096x4096
   picture that's half black and half white and 20,000 children of 1x1, took 135 s and only 209 MB.
   It's settled that a forged patch may use up the memory, but nothing is said of time.
4. **A few large pictures slow the packing of small ones tenfold.** Adwaita's 48x48 packs in 0.9 s,
   and four 4096x4096 discs in 2.1 s, but together they take 30 s. README.md warns of it.
5. **A name can be shown as another icon's.** An invisible U+200E before mail.png is left out, so
   `list` shows mail.png, which `get` says isn't there. Once the name is put right, `diff` prints
   both "added mail.png" and "removed mail.png", and `--prune` prints "removed mail.png", though
   that file stays. The right files are written and removed.
6. **`pack` refuses a set for one file that viewers accept or hide.** It names the file and exits
   with 1 for a Mac's ._a.png, and for a PNG with spare bytes after its pixels or a wrong checksum
   on a text chunk, which libpng reads.
7. **A folder that `--prune` emptied but couldn't remove stays for good.** The next run exits with 0
   and leaves it, even though it could now be removed. NOTES.md says so.

### Tried, with nothing wrong
- 2,500 random PNG files, of every color type, depth, filter and zlib setting, with color keys and
  interlacing, came back with libpng's pixels. So did one with a PNG inside it, and one with a PNG
  after it.
- 37 odd names went through `pack`, `unpack`, `get`, `diff`, `apply` and `--prune`: bytes that
  aren't UTF-8, the private-use characters that stand for them, parts of 255 bytes, backslashes,
  line breaks and leading dashes.
- In 150 random sets with copies, themes, scalings and both depths, the cheapest tree cost the same
  under two orders of names. More links never cost more, and no icon cost more than alone.
- The same bytes were packed with AVX-512, without it (under valgrind), and on one core.
- `unpack` met hard links, pipes, odd modes, a FOLDER that's a link, and a working folder that it
  pruned. It and `pack` met limits on file size and open files, closed standard streams, and another
  program making and removing files in the folder.
- An empty resource went through `diff` and `apply`. 60,000 icons in one folder were unpacked in
  2.5 s, and pruned in 2 s. Huge or invalid values of `--links` were taken or refused cleanly.

Too far-fetched to count: `pack` refuses a name with 1,250 bytes that aren't UTF-8, and pruning a
file that's 3,000 folders deep takes 92 s.

Still not tried: a real power cut, a user who lacks permissions, and a processor that isn't x86-64.
