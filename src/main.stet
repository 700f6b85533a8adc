// The command line: this reads the files and prints the result, and the other modules do the work.
import cli
import io
import ./manuscript

// Lists the places where copies of a saga differ from a base text.
data Options { command: Command }

type Command =
  | report(base: cli.File)  // count the words and passages of BASE

Options is cli.Cli { command as "COMMAND" }

fn print_report(base_file: cli.File) {
  text = io.read_text(base_file.path())
  base = manuscript.parse(text)
  words = base.words.size.with_noun("word", "words")
  Console.print("{words} in {base.passage_count().with_noun("passage", "passages")}")
}

fn run(command: Command) {
  match command {
    :report(base) => print_report(base)
  }
}

fn main() -> u8 {
  options = cli.read<Options>("collate") catch e { return cli.report(e) }
  run(options.command) catch e { return io.report(1, "collate: {e}") }
  0
}
