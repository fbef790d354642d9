// Makes the patch from one release's resource to the next, and applies it.
import sha256 { sha256 }
import ./changes
import ./decoding
import ./delta
import ./patch { Contents, Invalid, Patch }
import ./picture { Icon }
import ./resource { Resource }

// A resource that unpacks, with its bytes and its icons.
pub type Release {
  pub readonly file: List<u8>,
  pub readonly stored: Resource,
  pub readonly icons: List<Icon>,
}
  claim changes.have_own_names(@icons)
  claim @icons.size == @stored.entries.size

// The index is accepted, names and all, and every icon decodes.
pub spec fn unpacks(file: [u8]) -> Bool {
  resource.read(file) returns stored and decoding.is_undamaged(stored)
}

pub fn Release.of(take file: List<u8>) -> Release {
  claim if succeeds { result.file == old file and unpacks(result.file) }
  claim if succeeds {
    result.stored == resource.read(result.file) and result.icons == decoding.unpack(result.stored)
  }

  stored = resource.read(file)
  icons = decoding.unpack(stored)
  stored.check_folders()
  Release { file, stored, icons }
}

// Returns the patch's file.
pub fn diff(from: Release, to: Release) -> List<u8> {
  // That's checked on each call, since the coder isn't proved.
  claim apply(from.file, result) returns made and made == to.file
  claim result.size <= to.file.size + 200

  var file = write(from, to, :whole(to.file))
  if delta.between(from, to) is some(found) {
    brief = write(from, to, :delta(found))
    if brief.size <= file.size { file = brief }
  }

  if not gives(from.file, file, to.file) { panic("the patch doesn't give the new resource") }
  file
}

fn write(from: Release, to: Release, take contents: Contents) -> List<u8> {
  patch.write(Patch { old_digest: sha256(from.file), new_digest: sha256(to.file), contents })
}

fn gives(old_file: [u8], patch_file: [u8], new_file: [u8]) -> Bool {
  applied = apply(old_file, patch_file) catch _ { return false }
  applied == new_file
}

// Returns the new resource's file.
pub fn apply(old_file: [u8], patch_file: [u8]) -> List<u8> fails Invalid {
  // Whoever made the patch.
  claim if succeeds { unpacks(result) }
  claim if succeeds {
    patch.read(patch_file) returns stated
      and stated.old_digest == sha256(old_file)
      and stated.new_digest == sha256(result)
  }

  found = patch.read(patch_file)
  if found.old_digest != sha256(old_file) { fail Invalid.another_resource }
  new_file = build(old_file, found.contents) catch failure {
    fail match failure {
      resource.Invalid(:too_large) => Invalid.too_large
      resource.Invalid(:impossible_name) => Invalid.impossible_name
      else => Invalid.damaged
    }
  }

  if found.new_digest != sha256(new_file) { fail Invalid.damaged }
  new_file
}

// A patch takes no other resource, and gives no other, unless SHA-256 has a collision.
pub proof fn fits_no_other(from: Release, to: Release, other: [u8]) {
  claim if apply(other, diff(from, to)) returns made {
    sha256(other) == sha256(from.file) and sha256(made) == sha256(to.file)
  }
}

// A forger can get the digests right, so this makes sure that what it returns unpacks.
fn build(old_file: [u8], contents: Contents) -> List<u8> {
  match contents {
    :whole(new_file) => Release.of(new_file).file
    :delta(found) => found.rebuild(old_file)
  }
}
