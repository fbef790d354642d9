// The resource file. Its numbers are LEB128, apart from checksums, which are 4 bytes, lowest first.
//
//   "ICLD", and a byte for the version
//   the catalog's size, and the catalog, deflated. For each picture, in order of name, it has:
//       a byte for how much of the last name this one starts with, the rest of the name, and a 0
//       the width, the height, and a byte that's 1 for 16-bit channels and otherwise 0
//   for each picture:
//       0 if it's stored alone, or else 1 + its parent's position
//       the size of its body
//       the CRC-32 of its pixels
//   the CRC-32 of all of the above
//   the bodies, in order
//
// The catalog doesn't depend on the tree. So the file's size is a constant plus the pictures'
// costs.
part name_checks

import crc
import cursor
import gzip
import leb128
import system
import ./ancestry
import ./codec
import ./patch
import ./picture { Shape, Side, is_too_large }

const magic = "ICLD"

// Any change to how a body is modeled needs a new version.
const version = 1

pub table Invalid | message: Text {
  not_a_resource  | "it isn't an icon resource"
  is_a_patch      | "it is a patch, and not an icon resource"
  unknown_version | "it's from another version of this program"
  wrong_size      | "it's cut short, or has extra bytes"
  bad_index       | "its index is damaged"
  unsafe_name     | "a name in it isn't a plain relative path"
  not_png_name    | `a name in it doesn't end in ".png"`
  impossible_name | "a name in it is one that no file could have"
  name_is_folder  | "a name in it is both a file and a folder"
  too_large       | "a picture in it is {picture.too_large}"
  bad_parents     | "its dependencies form a cycle, or lead to a missing picture"
}

pub data Entry { name: Text, shape: Shape, parent: Size?, checksum: u32, body: List<u8> }

// A picture's depth is how many ancestors it has.
pub type Resource { pub readonly entries: List<Entry>, pub readonly depths: List<Size> }
  // Even in a file that someone has forged, no picture is its own ancestor.
  claim ancestry.descends(@entries.map(entry => entry.parent), @depths)
  claim every depth in @depths { depth <= @depths.size }

  // No name leads out of the folder that it's unpacked in.
  claim every entry in @entries { stays_inside(entry.name) }

  // No name is that of another kind of file, which unpacking would replace.
  claim every entry in @entries { is_png_name(entry.name) }

  // Each name is what a listing of a folder gives for some file, so `unpack` can ask for that file.
  claim every entry in @entries {
    system.escaped_name(system.raw_name_bytes(entry.name)) == entry.name.bytes
  }

  // However well the catalog deflates, a name can't cost more to show or to save than a real one.
  claim every entry in @entries { entry.name.size <= max_name_size }

  // No two pictures have the same name.
  claim every at in 0..@entries.size {
    every earlier in 0..at { @entries[earlier].name < @entries[at].name }
  }

// An absolute path starts with an empty part.
spec fn stays_inside(name: Str) -> Bool {
  every part in name.split('/') { part != "" and part != ".." }
}

// The bytes of a picture's record and its body.
pub spec fn stored_size(parent: Size?, body_size: Int) -> Int {
  require body_size >= 0

  number = if parent is some(position) { position + 1 } else { 0 }
  leb128.encoding(number).size + leb128.encoding(body_size).size + 4 + body_size
}

pub spec fn total_cost(entries: [Entry]) -> Int {
  entries.sum(entry => stored_size(entry.parent, entry.body.size))
}

// All the bytes that a picture adds to the file, apart from its line in the catalog.
pub fn cost(parent: Size?, body_size: Size) -> Size {
  claim result == stored_size(parent, body_size)

  var record = List<u8>()
  put_record(edit record, parent, body_size, 0)
  record.size + body_size
}

fn put_record(edit file: List<u8>, parent: Size?, body_size: Size, checksum: u32) {
  claim file.size + body_size == old file.size + stored_size(parent, body_size)

  leb128.put(edit file, if parent is some(position) { u64(position) + 1 } else { 0 })
  leb128.put(edit file, u64(body_size))
  file.put_le32(checksum)
}

// The entries have to be in order of name.
pub fn write(entries: [Entry]) -> List<u8> {
  // Apart from the costs, the file's size depends on nothing but the names and the shapes.
  claim result.size
    == opening(entries.map(entry => (entry.name, entry.shape))).size + total_cost(entries) + 4

  var file = opening(entries.map(entry => (entry.name, entry.shape)))
  spec start = file.size
  for at, entry in entries {
    invariant file.size + entries[..at].sum(done => done.body.size)
      == start + total_cost(entries[..at])

    put_record(edit file, entry.parent, entry.body.size, entry.checksum)
  }

  file.put_le32(crc.crc32(0, file))
  spec index_size = file.size
  for at, entry in entries {
    invariant file.size == index_size + entries[..at].sum(done => done.body.size)

    file.extend(entry.body)
  }

  file
}

// The file as far as the end of the catalog.
fn opening(lines: [(Text, Shape)]) -> List<u8> {
  var catalog = List<u8>(), last_name: [u8] = []
  for (text, shape) in lines {
    name = text.bytes
    shared = min(name.common_prefix(last_name).size, 255)
    catalog.extend(concat([[u8(shared)], name[shared..], [0]]))
    leb128.put(edit catalog, u64(shape.width))
    leb128.put(edit catalog, u64(shape.height))
    catalog.push(u8(Int(shape.is_deep)))
    last_name = name
  }

  var file = concat([magic, [version]])
  cursor.put_length_prefixed(edit file, gzip.compress(catalog, format: :raw))
  file
}

// Checks all that's needed to list the icons or to decode them. Two faults can remain: a damaged
// body, which shows as it's decoded, and a name that's another's folder (see `check_folders`).
pub fn read(file: [u8]) -> Resource fails Invalid {
  claim never panics

  check_kind(file)
  entries = read_entries(file) catch cursor.Error(_) { fail Invalid.wrong_size }
  check_names_are_possible(entries)
  for at, entry in entries {
    check_name(entries, at)
    if entry.body.size < codec.min_body_size(entry.shape) { fail Invalid.bad_index }
  }

  depths = ancestry.depths_of(entries.map(entry => entry.parent)) else fail Invalid.bad_parents
  Resource { entries, depths }
}

// Goes by the first bytes alone.
fn check_kind(file: [u8]) fails Invalid {
  if file.starts_with(patch.magic) { fail Invalid.is_a_patch }
  if not file.starts_with(magic) { fail Invalid.not_a_resource }
}

// The entries as they're listed, before `read` has checked their names and parents.
pub fn read_entries(file: [u8]) -> List<Entry> {
  var input = cursor.new(file)
  _ = input.bytes(magic.size)
  if input.u8() != version { fail Invalid.unknown_version }
  catalog = read_catalog(input.length_prefixed(), file.size) catch cursor.Error(_) | gzip.Error(_) {
    fail Invalid.bad_index
  }

  var entries = List<Entry>(), body_sizes = List<Size>()
  for (name, shape) in take catalog {
    parent = Size.of(input.varint_size() - 1)
    body_sizes.push(input.varint_size())
    entries.push(Entry { name, shape, parent, checksum: input.le32(), body: [] })
  }

  index_checksum = crc.crc32(0, file[..input.position()])
  if input.le32() != index_checksum { fail Invalid.bad_index }
  for at, edit entry in entries { entry.body = input.bytes(body_sizes[at]) }
  if not input.is_at_end() { fail Invalid.wrong_size }
  entries
}

fn read_catalog(deflated: [u8], file_size: Size) -> List<(Text, Shape)> {
  catalog = gzip.decompress(deflated, format: :raw)
  var input = cursor.new(catalog), lines = List<(Text, Shape)>(), name = List<u8>()
  while not input.is_at_end() {
    // Each picture has a record in the file too, which limits how many a short file can list.
    shared = input.u8()
    if shared > name.size or lines.size >= file_size { fail Invalid.bad_index }
    name.truncate(shared)
    name.extend(input.bytes_until(0))
    (stated_width, stated_height) = (input.varint(), input.varint())
    if is_too_large(stated_width, stated_height) { fail Invalid.too_large }
    width = Side.of(stated_width) else fail Invalid.bad_index
    height = Side.of(stated_height) else fail Invalid.bad_index
    depth = input.u8()
    if depth > 1 { fail Invalid.bad_index }
    text = name.utf8() else fail Invalid.bad_index
    lines.push((text, Shape { width, height, is_deep: depth == 1 }))
  }

  lines
}
