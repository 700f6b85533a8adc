// Where a report goes: to standard output, or to a file that gets all of it or none.
import file_changes { Writer }
import file_details
import io

pub type Output = stdout | file(Writer)
pub data IsAnInput { name: Text }
pub data IsNotAReport { name: Text }

pub fn Output.add(edit self, bytes: [u8]) {
  match edit self {
    :stdout => Stdout.write(bytes)
    :file(writer) => writer.add(bytes)
  }
}

// Whether these are the bytes of an empty file, or start as a report does.
spec fn is_expendable(contents: [u8]) -> Bool {
  line = contents[..contents.find_where(byte => byte == '\n') else contents.size]
  contents.is_empty()
    or line.starts_with("Base: ") and (line.ends_with(" passage") or line.ends_with(" passages"))
}

// Whether the system has just said that nothing is there, or what's been read of it is expendable.
pub spec fn is_found_expendable(path: Path) -> Bool {
  last io.stat(path) returned none or every contents: List<u8> {
    if io.holds(path.display(), contents) { is_expendable(contents) }
  }
}

// Saves what `fill` makes of `prepare`'s result, or prints it if there's no path. `fill` takes the
// Output and gives it back, so that it can pass it from core to core.
pub inline fn deliver<T, E>(
  path: Path?,
  inputs: [Path],
  prepare: fn() -> T fails E,
  fill: fn(T, take Output) -> Output fails io.Error,
) {
  // A folder or a pipe can never take a report, so it's refused before the inputs are read.
  if path is some(target) { check_kind(target) }

  contents = prepare()
  if path is some(target) {
    // A file can change while they're read, so it's judged as late as it can be. That also lets an
    // input that's at fault be named first.
    spare_inputs(target, inputs)
    check_link(target)
    spare_manuscript(target)
    save(target, (take out) => fill(contents, out))
  } else {
    io.with_stdout(_ => { _ = fill(contents, :stdout) })
  }
}

// Fails if something other than a file is there.
fn check_kind(path: Path) {
  found = io.stat(path) else return
  if found.kind is :folder { fail io.error(path, :is_folder) }
  if found.kind is not :file { fail io.error(path, :not_file) }
}

// Fails if `path` leads to one of the inputs, by whatever name or link.
fn spare_inputs(path: Path, inputs: [Path]) {
  claim if succeeds {
    every input in inputs { io.is_same_file(path, input) returned false }
  }

  for input in inputs {
    if io.is_same_file(path, input) { fail IsAnInput { name: path.display() } }
  }
}

// A save won't follow a link into a missing folder, but says that it's denied, and logs that the
// link should be removed. `resolve_link` refuses the same links without that.
fn check_link(path: Path) {
  is_dangling = io.exists(path) and io.stat(path) is none
  if not is_dangling { return }

  _ = file_details.resolve_link(path) catch e {
    fail io.error(path, if e.reason is :denied { :missing } else { e.reason })
  }
}

// Fails if `path` leads to a file that may be a manuscript, or to one that can't be read.
fn spare_manuscript(path: Path) {
  claim if succeeds { is_found_expendable(path) }

  if io.stat(path) is none { return }

  file = io.open(path)
  if file.size() > 0 and not starts_like_report(file) { fail IsNotAReport { name: path.display() } }
}

// It reads no further than it has to, since the file may be large.
fn starts_like_report(file: io.File) -> Bool {
  if file.read_exact(0, 6) != "Base: ".bytes { return false }

  var line = List<u8>(), piece = [u8(0); 4096]
  loop {
    invariant not line.has('\n') and every contents: List<u8> {
      if io.holds(file.name, contents) { contents.starts_with(line) }
    }

    size = file.read_at(line.size, edit piece)
    end = piece[..size].find_or_end('\n')
    line.extend(piece[..end])
    if size == 0 or end < size {
      return line.ends_with(" passage") or line.ends_with(" passages")
    }
  }
}

inline fn save(path: Path, fill: fn(take Output) -> Output fails io.Error) {
  // A durable save can fail after it has replaced the file, as it syncs the folder. But a run that
  // fails has to leave the old report, so the two syncs are made here.
  file_changes.save_by_writer(path, durable: false, writer => {
    :file(filled) = fill(:file(writer.take())) else panic("fill returns the Output that it took")
    writer = filled
    writer.sync()
  }) catch e {
    // A failing disk can leave the save's hidden file. Starting another save removes it.
    file_changes.save_by_writer(path, durable: false, _ => fail e) catch _ {}
    fail io.error(path, e.reason)  // For a link, e names the file that it leads to.
  }

  // The report is saved by now. If this fails, a power cut can at worst bring back the old one.
  io.sync_parent(path) catch _ {}
}
