// The command line: this reads the files and prints the result, and the other modules do the work.
import cli
import io
import ./report { Source }

// Lists the places where copies of a saga differ from a base text.
data Options { command: Command }

type Command =
  | report(base: cli.File, copies: Copies)  // align each copy with the base, and list the variants

type Copies = List<cli.File>
  where it.size > 0, are_distinct(it.map(file => file.text())), "a copy is named twice"

Options is cli.Cli { command as "COMMAND" }

// The file's name, without its folder or its extension.
fn stem(path: Str) -> Str {
  name = path.cut_last('/').1 else path
  if name.cut_last('.') is (before, some(_)) and not before.is_empty() { before } else { name }
}

fn are_distinct(names: [Str]) -> Bool { Set.of(names).size == names.size }

fn print_report(base_file: cli.File, copy_files: [cli.File]) {
  has_distinct_stems = are_distinct(copy_files.map(file => stem(file.text())))
  base = Source { name: stem(base_file.text()), text: io.read_text(base_file.path()) }
  copies = copy_files.map(file => Source {
    name: if has_distinct_stems { stem(file.text()) } else { file.text() },
    text: io.read_text(file.path()),
  })

  io.with_stdout(add => add(report.write(base, copies)))
}

fn run(command: Command) {
  match command {
    :report(base, copies) => print_report(base, copies)
  }
}

fn main() -> u8 {
  options = cli.read<Options>("collate") catch e { return cli.report(e) }
  run(options.command) catch e { return io.report(1, "collate: {e}") }
  0
}
