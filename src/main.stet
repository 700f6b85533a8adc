// The command line: this reads the files and prints the result, and the other modules do the work.
import cli
import file_changes { Writer }
import io
import random
import system
import ./copies
import ./loose
import ./manuscript { Manuscript }
import ./output
import ./report
import ./saga
import ./scribes
import ./sources
import ./spelling { Spelling }

// Lists the places where copies of a saga differ from a base text.
data Options { command: Command }

type Command =
  // align each copy with the base, and list the variants
  | report(base: cli.File, copies: Copies, Report)
  | invent(Invent)  // make up a saga, and its scribes' copies

type Copies = List<cli.File>
  where it.size > 0, are_distinct(it.map(file => file.text())), "a copy is named twice"

data Report {
  loose: Bool,          // look past capitals and punctuation
  spelling: cli.File?,  // look past those, and the spellings in FILE
  out: cli.File?,       // save the report in FILE, and print nothing
}

data Invent {
  out: cli.File,          // a new or empty folder, for base.txt and copies/
  words: Count = 50_000,  // the saga has at least N words
  copies: Count = 12,     // how many copies to make
  seed: Int = 1,          // the same seed gives the same files
}

type Count = Int where it >= 1

Options is cli.Cli { command as "COMMAND" }
Report is cli.Cli { spelling as "--spelling FILE", out as "--out FILE" }
Invent is cli.Cli { out as "--out FOLDER" }

// The file's name, without its folder or its extension.
fn stem(path: Str) -> Str {
  name = path.cut_last('/').1 else path
  if name.cut_last('.') is (before, some(_)) and not before.is_empty() { before } else { name }
}

fn are_distinct(names: [Str]) -> Bool { Set.of(names).size == names.size }

data BadSpellingFile { name: Text, fault: spelling.Fault }

fn read_spelling(path: Path) -> Spelling {
  file = io.open(path)
  bytes = sources.read_steadily(file, () => file.read_all())
  text = bytes.utf8() else fail file.error(:not_utf8)
  spelling.parse(text) catch fault { fail BadSpellingFile { name: file.name, fault } }
}

spec fn is_found_apart(target: Path, input: cli.File) -> Bool {
  any io.is_same_file(first, second) returned false { first == target and second == input.path() }
}

fn make_report(base_file: cli.File, copy_files: [cli.File], options: Report) {
  claim never uses files except [
    files.read,
    file_changes.save_by_writer,
    Writer.add,
    Writer.sync,
    io.sync_parent,
  ]

  // It only saves in the file that `--out` names.
  claim before file_changes.save_by_writer(target, _, _) {
    options.out is some(file) and target == file.path()
  }

  // Rule 5: that file has been found to be neither the base nor a copy.
  claim before file_changes.save_by_writer(target, _, _) {
    is_found_apart(target, base_file) and every file in copy_files { is_found_apart(target, file) }
  }

  // Nor is it a manuscript that this run doesn't read.
  claim before file_changes.save_by_writer(target, _, _) { output.is_found_expendable(target) }

  // What it writes is what was found in these files, with these options.
  claim before report.write(_, written, _) {
    any collate_files(base, files, given) returned found {
      identical((base, files, given, found), (base_file, copy_files, options, written))
    }
  }

  inputs = input_paths(base_file, copy_files, options)
  if sources.repeats_pipe(inputs) {
    fail cli.invalid("collate", "a pipe is named twice, but can only be read once")
  }

  names = names_of(base_file, copy_files, options)
  output.deliver(
    options.out?.path(),
    inputs,
    () => collate_files(base_file, copy_files, options),
    (findings, take out) => report.write(names, findings, out),
  )
}

fn input_paths(base_file: cli.File, copy_files: [cli.File], options: Report) -> List<Path> {
  var paths: List<Path> = [base_file.path()] + copy_files.map(file => file.path())
  if options.spelling is some(file) { paths.push(file.path()) }
  paths
}

fn names_of(base_file: cli.File, copy_files: [cli.File], options: Report) -> report.Names {
  has_distinct_stems = are_distinct(copy_files.map(file => stem(file.text())))
  report.Names {
    base: stem(base_file.text()),
    copies: copy_files.map(file => if has_distinct_stems {
      stem(file.text())
    } else {
      file.text()
    }),
    spelling: options.spelling.map(file => stem(file.text())),
  }
}

fn collate_files(base_file: cli.File, copy_files: [cli.File], options: Report) -> report.Findings {
  // It returns the collations of the copies with the words of the base's file.
  claim if succeeds and result is :exact(base, collations) {
    is_read_from(base_file, base) and any copies.collate_all(used, _) returned made {
      identical(made, collations) and used.words == base.words
    }
  }

  claim if succeeds and result is :loose(base, collations, wordings) {
    is_read_from(base_file, base.written)
      and any copies.collate_all_loosely(used, _) returned made {
        identical(made.0, collations) and identical(made.1, wordings) and identical(used, base)
      }
  }

  // It goes by the rules of the spelling file, if there is one.
  claim if succeeds and result is :loose(base, _, _) {
    if options.spelling is some(file) {
      any read_spelling(from) returned read { from == file.path() and identical(read, base.rules) }
    } else {
      identical(base.rules, Spelling())
    }
  }

  copy_paths = copy_files.map(file => file.path())
  if options.loose or options.spelling is not none {
    rules = if options.spelling is some(file) { read_spelling(file.path()) } else { Spelling() }
    base = loose.Base(rules, sources.read_manuscript(base_file.path()))
    (collations, wordings) = copies.collate_all_loosely(base, copy_paths)
    return :loose(base, collations, wordings)
  }

  var base = sources.read_manuscript(base_file.path())
  collations = copies.collate_all(base, copy_paths)
  base.end_collating()
  :exact(base, collations)
}

spec fn is_read_from(file: cli.File, base: Manuscript) -> Bool {
  any sources.read_manuscript(from) returned read {
    from == file.path() and base.words == read.words
  }
}

fn invent(options: Invent) {
  // `save_new` fails if the name is taken, so no file is ever replaced.
  claim never uses files except [files.read, io.make_folders, io.save_new]

  folder = options.out.path()
  io.make_folders(folder)
  if not io.list_names(folder).is_empty() { fail io.error(folder, :not_empty) }

  var rng = random.new(options.seed)
  var base = saga.compose(edit rng, options.words)
  io.save_new("{folder}/base.txt", saga.to_text(base))
  io.make_folders("{folder}/copies")
  scribes.make_copies(edit rng, base, options.copies, (name, passages) => {
    io.save_new("{folder}/copies/{name}.txt", saga.to_text(passages))
  })
}

fn run(command: Command) {
  match command {
    :report(base, files, options) => make_report(base, files, options)
    :invent(options) => invent(options)
  }
}

fn read_options() -> Options {
  options = cli.read<Options>("collate", reject_repeats: true)

  // `reject_repeats` only covers the options that take a value, and not flags such as `--loose`.
  if repeated_option(Env.args().map(arg => arg[..])) is some(name) {
    fail cli.invalid("collate", "{system.unquoted_line(name)} was given twice")
  }

  options
}

// Takes a command line that `cli.read` has accepted. There an argument with two dashes can only be
// an option, unless it follows `--`.
fn repeated_option(args: [Str]) -> Text? {
  var seen = Set<Text>()
  for arg in args {
    if arg == "--" { break }
    if arg.starts_with("--") and not seen.add(arg) { return arg }
  }

  none
}

fn main() -> u8 {
  options = read_options() catch e { return cli.report(e) }
  run(options.command) catch e {
    return match e {
      cli.Error(mistake) => cli.report(mistake)
      io.Error(failure) => io.report(1, "collate: {failure}")
      BadSpellingFile { name, fault } =>
        io.report(1, "collate: {name}: line {fault.line_number}: {fault.problem.message}")
      output.IsAnInput { name } =>
        io.report(1, "collate: {name}: it's one of the inputs, so the report can't replace it")
      output.IsNotAReport { name } =>
        io.report(1, "collate: {name}: it doesn't start like a report, so it can't be replaced")
    }
  }

  0
}
