// The patch file.
//
//   "ICLP", and a byte for the version
//   the SHA-256 of the old resource, and that of the new one
//   a byte that's 0, and the new resource
//   or a byte that's 1, the edits that src/layout.stet describes, and the pictures that the old
//       resource lacks, in a resource's format
//   the CRC-32 of all of the above, lowest byte first
import crc
import cursor
import ./delta { Delta }
import ./layout { Edits }
import ./picture
import ./resource

pub const magic = "ICLP"

const version = 1

pub table Invalid  | message: Text {
  not_a_patch      | "it isn't a patch"
  unknown_version  | "it's from another version of this program"
  damaged          | "it's damaged or cut short"
  too_large        | "a picture in it is {picture.too_large}"
  impossible_name  | resource.Invalid.impossible_name.message
  another_resource | "it's a patch for another resource"
}

pub type Contents = whole(List<u8>) | delta(Delta)

pub data Patch { old_digest: List<u8>, new_digest: List<u8>, contents: Contents }

const digest_size = 32

pub fn write(patch: Patch) -> List<u8> {
  var file = concat([magic, [version], patch.old_digest, patch.new_digest])
  match patch.contents {
    :whole(new_file) => {
      file.push(0)
      file.extend(new_file)
    }
    :delta(found) => {
      file.push(1)
      found.edits.put(edit file)
      file.extend(resource.write(found.carried))
    }
  }

  file.put_le32(crc.crc32(0, file))
  file
}

// This notices accidents. It's for `release.apply` to see through a forgery.
pub fn read(file: [u8]) -> Patch fails Invalid {
  claim never panics
  claim if succeeds {
    file.size >= 4 and file.le32(file.size - 4) == crc.crc32(0, file[..file.size - 4])
  }

  if not file.starts_with(magic) { fail Invalid.not_a_patch }
  if file.get(magic.size) is some(stated) and stated != version { fail Invalid.unknown_version }
  sealed = file[..file.size - 4]
  if file.le32(sealed.size) != crc.crc32(0, sealed) { fail Invalid.damaged }
  read_fields(sealed) catch failure {
    fail match failure {
      resource.Invalid(:too_large) => Invalid.too_large
      else => Invalid.damaged
    }
  }
}

fn read_fields(sealed: [u8]) -> Patch {
  var input = cursor.new(sealed)
  _ = input.bytes(magic.size + 1)
  old_digest = input.bytes(digest_size)
  new_digest = input.bytes(digest_size)
  contents: Contents = match input.u8() {
    0 => :whole(input.rest)
    1 => {
      edits = Edits.read(edit input)
      :delta(Delta { edits, carried: resource.read_entries(input.rest) })
    }
    else => fail Invalid.damaged
  }

  Patch { old_digest, new_digest, contents }
}
