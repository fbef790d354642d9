# Reviews

## 2027-01-07, of 9d9f214

### Bugs, worst first
1. **On a disk that ignores case, `unpack` loses an icon and reports success.**
   - Input: a resource with Mail.png and mail.png, which are different pictures, as `pack` makes on
     Linux. Run `unpack r out`, without `--prune`. This was seen on the simulated disk that
     src/main.tests uses (`disk.ignores_case = true`), and not on a real one.
   - Right: name the icon and exit with 2, as it does with `--prune`. Rule 1 of NOTES.md promises
     each name its own pixels, and a name that the disk can't hold is to exit with 2.
   - It did: printed nothing and exited with 0. The folder has one file, and out/Mail.png gives
     mail.png's pixels.
2. **`diff` to standard output gives a damaged patch, and reports success.**
   - Input: two resources that differ in any icon, and `diff r1 r2 /dev/stdout > p`, or
     `diff r1 r2 /dev/stdout | ladder apply r1 /dev/stdin out`.
   - Right: a patch that applies (rule 10), or a refusal to write there. What `pack` and `apply`
     write to /dev/stdout can be piped into `unpack`.
   - It did: said "the patch has 177 bytes" and exited with 0, but p had 228, which were the patch
     and then the `changed` and `removed` lines. `apply` says that it's "damaged or cut short".
3. **A forged patch makes `apply` write a resource that doesn't unpack on any disk.**
   - Input: with test/forge.py, a patch that carries this resource whole, for any `old`:

         names = ["a.png", "\U0010fec3\U0010fea9.png"]
         record = b"\0\0" + zlib.crc32(bytes(4)).to_bytes(4, "little")
         new = forge.index([(name, 1, 1, 0) for name in names], record * 2)
         patch = forge.patch(old, new, b"\0" + new)

     The two private-use characters stand for the bytes C3 and A9, which together are valid UTF-8.
   - Right: `apply` exits with 1 and writes nothing (rule 12). The exception for names that only
     some disks hold doesn't cover it, since strace shows that no disk is ever asked for this name.
   - It did: `apply` saved it and exited with 0, and `diff` and `list` accept such a name too.
     `unpack` wrote a.png, said "the path or the operation is invalid" and exited with 2.
4. **Aliases of large icons make `pack` take minutes.**
   - Input: Adwaita's folder 512x512, with 40 symbolic links beside each of its 74 icons.
   - Right: seconds, since there are still just 74 different pictures. Without the links it takes
     3.4 s, and unpacking all 3,034 names takes 2.8 s.
   - It did: took 124 s and 6.5 GB on four cores. With 8 links each, as in the ticket on aliases,
     it took 28 s.

### For the owner to decide
Each was seen, and each is or could be deliberate.
1. **An alias that's a link stops `unpack`, if the release still has its name.** Copy a folder in
   which email.png is a link to mail.png, and unpack its next release over the copy. It stops there
   with 2, leaving old and new icons mixed and nothing pruned, and does so again until the link is
   removed by hand. The ticket counts such a link as a file, and files are replaced, but it also
   says that unpacking stays as it is. Should the link be replaced?
2. **Two runs of `--prune` with different resources can leave no icons, and both exit with 0.**
   With 3,000 names each and none shared, the folder was left with no files in five tries of five.
   NOTES.md allows it, but it's against rule 13, and README.md doesn't warn of it.
3. **`--prune` goes into other projects below FOLDER,** and into hidden folders. It removed
   site/photo.PNG and site/.git/x.png, as the ticket asks. So a mistaken FOLDER loses every PNG
   below it, and there's no way to see the list first.
4. **`pack` refuses a link that leaves the folder and comes back in,** such as icons/email.png to
   ../icons/mail.png, though it packs an absolute link to the same file. It exits with 2, and says
   "access is denied" after advice about package.stet that a user can't follow. NOTES.md can be read
   either way.
5. **A stale a.png blocks a new a.png/b.png,** and the reverse, until it's removed by hand.
   NOTES.md says so.
6. **An interrupted `unpack` can leave a hidden file for good,** such as .1.png.HEX.saving~.
   Unpacking the same resource clears it. If the next release has dropped that folder, both the
   file and the folder stay, even with `--prune`.

### Tried, with nothing wrong
- 4,936 real PNG files, with Adwaita and Go's test pictures among them, came back with the pixels
  that Go's reader finds. So did 16-bit pictures at the limits, compared in Python.
- A chain of about 400 random releases, with copies, near copies, both depths, odd names and several
  values of `--links`, went through `pack`, `diff`, `apply`, `unpack --prune` and `get`. The lines,
  bytes, pixels and folders matched a plain model.
- About 6,000 altered patches with correct checksums were refused, or gave the right resource. 400
  resources that were cut short or had a bit flipped were refused, and removed nothing.
- `--prune` was sent a kill or an interrupt 30 times and run again, and was run three at once with
  one resource. It also unpacked and pruned a name that's 2,045 folders deep.
- 60,000 small pictures with many ties packed in 19 s, and a chain of 20,000 near copies in 4 s.
- Resources and patches were read from pipes, and `--prune` was given a full standard output.

Not tried: a real power cut, and a user who lacks permissions.
