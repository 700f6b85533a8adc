import system { Disk, FakeDisk, Fs }
import unix { FileControl, FileInfo }

with Fs, Disk, FileInfo, FileControl = FakeDisk.new()

// That's too much for one write.
const piece = "word ".repeat(10_000)
const whole = piece.repeat(3)

fn save_pieces() {
  save("saved.txt", (take out) => {
    for _ in 0..3 { out.add(piece) }
    out
  })
}

test "whichever change to the disk fails, a save fails just if it leaves the old file" {
  io.save("saved.txt", "old")
  step = each(0..12)
  before = Fs.changes_tried
  Fs.failing_changes = [step]
  var expected: Text = whole
  save_pieces() catch e {
    expect e.path == "saved.txt"
    expected = "old"
  }

  expect io.read_text("saved.txt") == expected and io.list_names(".") == ["saved.txt"]
  if step == 0 { expect expected == "old" }
  if step == 11 { expect Fs.changes_tried - before <= step }  // So each change has failed in turn.

  Fs.failing_changes = []
  Disk.restart(each(0..10))
  found = io.read_text("saved.txt")
  expect found == expected or found == "old"
}

test "a power cut leaves the old file or the whole new one" {
  io.save("saved.txt", "old")
  step = each(0..12)
  Disk.power_loss_after = step
  save_pieces() catch _ {}
  Disk.restart(each(0..10))

  found = io.read_text("saved.txt")
  expect found == whole or (found == "old" and step < 11)
}
