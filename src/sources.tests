import system { Disk, FakeDisk, Fs }
import unix { FileControl, FileInfo }

with Fs, Disk, FileInfo, FileControl = FakeDisk.new()

// The file gains a word after each of the first `edits` reads.
fn read_while_edited(edits: Int) -> List<u8> {
  Fs.write_file("A.txt", "")
  file = io.open("A.txt")
  var done = 0
  read_steadily(file, () => {
    bytes = file.read_all()
    if done < edits {
      done += 1
      Fs.write_file("A.txt", "word ".repeat(done))
    }

    bytes
  })
}

test "a file is read until it settles, and refused if it changes during ten reads" {
  edits = each(0..10)
  expect read_while_edited(edits) == "word ".repeat(edits).bytes
  expect read_while_edited(10) fails io.Error { reason: :changed, .. }
}
