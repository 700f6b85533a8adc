// Sees to it that what's read from a manuscript's file is that manuscript's text.
import io

// Reading a pipe uses it up, so under a second name it would seem to be empty, or never end.
pub fn repeats_pipe(paths: [Path]) -> Bool {
  var pipes = Set<(Int, Int)>()
  for path in paths {
    // A file that can't be looked at is reported in its turn, when it's read.
    found = (io.stat(path) catch _ { none }) else continue
    if found.kind is :pipe | :socket and not pipes.add((found.device, found.inode)) { return true }
  }

  false
}
