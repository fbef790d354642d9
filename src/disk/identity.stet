// Tells whether two names lead to one file. For two paths, `io.is_same_file` asks the disk itself.
import io

// It's the same under each of a file's names. Once the file is removed, another may get it.
pub type FileId { device: Int, inode: Int }

pub fn FileId.of(stat: io.Stat) -> FileId { FileId { device: stat.device, inode: stat.inode } }

// A missing file isn't the same as any.
pub fn are_one_file(first: io.Stat?, second: io.Stat?) -> Bool {
  claim result == (first is some(one) and second is some(other) and one.is_same_file(other))

  first is some(one) and second is some(other) and FileId.of(one) == FileId.of(other)
}
