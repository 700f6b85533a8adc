// Sees to it that what's read from a manuscript's file is that manuscript's text.
import file_details
import io
import system { FileTime }
import ./manuscript { Manuscript }
import ./proofs/words

// One save can change a file several times, but a file that never settles has no text to collate.
const max_reads = 10

pub fn read_manuscript(path: Path) -> Manuscript {
  // Its words are those of a whole read of this file.
  claim if succeeds {
    any io.File.read_all(file, _) returned bytes {
      file.name == path.display() and result.words == words.words_of(bytes)
    }
  }

  file = io.open(path)
  bytes = read_steadily(file, () => file.read_all())
  manuscript.of_bytes(bytes) else fail file.error(:not_utf8)
}

// Returns what `read` made of the file at a time when it wasn't changing.
pub inline fn read_steadily<T>(file: io.File, read: fn() -> T fails io.Error) -> T {
  for _ in 0..max_reads {
    before = version(file)
    found = read()
    if version(file) == before { return found }
  }

  fail file.error(:changed)
}

// A tool can put `modified` back after an edit, but not `changed`.
data Version { size: Int, modified: FileTime, changed: FileTime }

// A pipe has none, since what's been written to it can't be edited.
fn version(file: io.File) -> Version? {
  found = file_details.metadata_of(file)
  if found.kind is not :file { return none }

  Version { size: found.size, modified: found.modified, changed: found.changed }
}

// Reading a pipe uses it up, so under a second name it would seem to be empty, or never end.
pub fn repeats_pipe(paths: [Path]) -> Bool {
  var pipes = Set<(Int, Int)>()
  for path in paths {
    // A file that can't be looked at is reported in its turn, when it's read.
    found = (io.stat(path) catch _ { none }) else continue
    if found.kind is :pipe | :socket and not pipes.add((found.device, found.inode)) { return true }
  }

  false
}
