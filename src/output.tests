import file_details
import system { Disk, FakeDisk, Fs }
import unix { FileControl, FileInfo }

with Fs, Disk, FileInfo, FileControl = FakeDisk.new()

// That's too much for one write.
const piece = "word ".repeat(10_000)
const whole = piece.repeat(3)

fn save_pieces() {
  save("saved.txt", (take out) => {
    for _ in 0..3 { out.add(piece) }
    out
  })
}

test "whichever change to the disk fails, a save fails just if it leaves the old file" {
  io.save("saved.txt", "old")
  step = each(0..12)
  before = Fs.changes_tried
  Fs.failing_changes = [step]
  var expected: Text = whole
  save_pieces() catch e {
    expect e.path == "saved.txt"
    expected = "old"
  }

  expect io.read_text("saved.txt") == expected and io.list_names(".") == ["saved.txt"]
  if step == 0 { expect expected == "old" }
  if step == 11 { expect Fs.changes_tried - before <= step }  // So each change has failed in turn.

  Fs.failing_changes = []
  Disk.restart(each(0..10))
  found = io.read_text("saved.txt")
  expect found == expected or found == "old"
}

test "a power cut leaves the old file or the whole new one" {
  io.save("saved.txt", "old")
  step = each(0..12)
  Disk.power_loss_after = step
  save_pieces() catch _ {}
  Disk.restart(each(0..10))

  found = io.read_text("saved.txt")
  expect found == whole or (found == "old" and step < 11)
}

// What a report's first line is made of, and some near misses.
const starts: List<Str> = ["Base: ", "Base:", "base: ", " Base: ", "\u{feff}Base: ", "\nBase: ", ""]
const middles: List<Str> = ["", "b, 3 words in 1", "b\r1", "b\n1", "b passage\n1", "b\u{2029}1"]
const ends: List<Str> = [" passage", " passages", "passages", " passages.", " passages\r", ""]
const rests: List<Str> = ["", "\n", "\n\nKetil", "\nBase: b, 3 words in 1 passage\n"]

test "a file is replaced just if it's empty or starts like a report" {
  (start, middle, end, rest) = (each(starts), each(middles), each(ends), each(rests))
  expect_judged("{start}{middle}{end}{rest}")
}

test "a first line may have any size, and any bytes" (size: u16, byte: u8, has_rest: Bool) {
  line =
    concat(["Base: ", List.filled(size, byte), " passage", if byte % 3 == 0 { "." } else { "" }])
  expect_judged(concat([line, if has_rest { "\nKetil" } else { "" }]))
}

// Tries a file by its own name, and through a link.
fn expect_judged(contents: [u8]) {
  line = contents.cut('\n').0
  is_report =
    line.starts_with("Base: ") and [" passage", " passages"].any(end => line.ends_with(end))
  file_details.make_symlink("saved.txt", "link")
  names: List<Path> = ["saved.txt", "link"]
  for name in names {
    io.save("saved.txt", contents)
    var is_saved = true
    deliver(
      name,
      [],
      () => "new",
      (text, take out) => {
        out.add(text)
        out
      },
    ) catch _ {
      is_saved = false
    }

    expect is_saved == (contents.is_empty() or is_report)
    expect io.read("saved.txt") == if is_saved { "new".bytes } else { contents }
    expect io.list_names(".") == ["link", "saved.txt"]
  }
}
