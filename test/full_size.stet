// Runs the built program, $PROGRAM, at the size that the spec speaks of: a dozen copies of a saga
// of fifty thousand words.
import exec
import io
import parallel
import ./dozen { names }
import ./reader

// The slow table, a cell at a time. It only keeps the latest row, or it would take gigabytes.
fn full_table_distance(base_text: Str, witness_text: Str) -> Int {
  var ids = Map<Text, Int>()
  base = number_words(edit ids, base_text)
  witness = number_words(edit ids, witness_text)
  var row = List.filled_by(witness.size + 1, column => column)
  for above, word in base {
    var diagonal = above, left = above + 1
    for at, other in witness {
      left = min(min(diagonal + Int(word != other), row[at + 1] + 1), left + 1)
      diagonal = replace(edit row[at + 1], left)
    }

    row[0] = above + 1
  }

  row[witness.size]
}

fn number_words(edit ids: Map<Text, Int>, text: Str) -> List<Int> {
  var numbers = List<Int>()
  for word in text.words() {
    next = ids.size
    numbers.push(ids.get_or_insert(word, next))
  }

  numbers
}

fn main() {
  program = Env.get("PROGRAM") else panic("PROGRAM isn't set")
  _ = exec.output("{program} invent --out saga --words 50000 --copies 12")
  _ = exec.output("{program} invent --out other --words 50000 --copies 1 --seed 2")

  // The widest bands are for a copy that has lost half of the saga, and for an unrelated text.
  base = io.read_text("saga/base.txt")
  words = io.read_text("saga/copies/K.txt").words().map(word => "{word}")
  io.save("saga/copies/K.txt", (words[..10_000] + words[35_000..]).join(" "))
  io.copy_file("other/base.txt", "saga/copies/L.txt")

  paths: List<Path> = names.map(name => "saga/copies/{name}.txt")
  output = exec.output("{program} report saga/base.txt {exec.any_argument(paths)}", timeout: 20s)
  report = output.utf8() else panic("the report isn't UTF-8")

  passages = base.split_text("\n\n").map(passage => passage.words().list())
  copies = paths.map(path => io.read_text(path))
  for index, name in names {
    if reader.restore(passages, report, name).join(" ") != copies[index].words().list().join(" ") {
      panic("the report doesn't reproduce {name}")
    }
  }

  // The slow table takes seconds for each, so it's tried on one copy of each kind.
  _ = parallel.map([0, 7, 10, 11], index => {
    if reader.distance(report, names[index]) != full_table_distance(base, copies[index]) {
      panic("the distance of {names[index]} isn't the full table's")
    }
  })
}
