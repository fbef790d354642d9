// Reads the resources and patches that a command is given.
import cli
import io
import ../decoding
import ../release { Release }
import ../resource { Resource }

// An input isn't what it should be.
pub data BadInput { message: Text }

pub data WouldOverwrite { name: Text }

pub fn read(file: cli.File) -> List<u8> { io.read(file.path()) }

pub fn open(file: cli.File) -> Resource {
  claim if succeeds {
    any io.read(path, _) returned whole { path == file.path() and resource.read(whole) == result }
  }

  contents = read(file)
  resource.read(contents) catch e { fail refusal_of(file, e.message) }
}

pub fn open_release(file: cli.File) -> Release {
  claim if succeeds {
    any io.read(path, _) returned whole { path == file.path() and result.file == whole }
  }

  contents = read(file)
  Release.of(contents) catch failure {
    fail match failure {
      resource.Invalid(e) => refusal_of(file, e.message)
      decoding.Damaged(icon) => refusal_of(file, icon.message())
    }
  }
}

// Reads the resource that a patch is to be applied to.
pub fn read_unpatched(file: cli.File) -> List<u8> {
  contents = read(file)

  // Any other fault in it is left to the patch, which then says that it's for another resource.
  _ = resource.read(contents) catch e {
    if e is :not_a_resource | :is_a_patch | :impossible_name { fail refusal_of(file, e.message) }
  }

  contents
}

pub fn protect(input: cli.File, out: cli.File) {
  if io.is_same_file(input.path(), out.path()) { fail WouldOverwrite { name: input.text() } }
}

pub fn refusal_of(file: cli.File, reason: Str) -> BadInput {
  BadInput { message: "{file.text()}: {reason}" }
}
