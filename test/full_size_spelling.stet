// Runs the built program, $PROGRAM, with 500 spelling lines on a dozen copies of fifty thousand
// words, each spelled its own way. It has to find what it finds in the same texts written plainly.
import exec
import io
import ./dozen { names }
import ./own_spelling { Habits, plainly }
import ./reader

fn main() {
  program = Env.get("PROGRAM") else panic("PROGRAM isn't set")
  _ = exec.output("{program} invent --out saga --words 50000 --copies 12")
  base = io.read_text("saga/base.txt")
  habits = Habits(base)
  io.save("rules.txt", habits.file(), durable: false)
  io.make_folders("plain")
  io.save("plain/base.txt", plainly(base), durable: false)

  for scribe, name in names {
    text = io.read_text("saga/copies/{name}.txt")
    var words = text.words().list()
    if name == "K" { words.remove_range(10_000, 35_000) }
    if name == "L" {
      words = List.filled_by(words.size / 28 * 8, at => words[at / 8 * 28 + at % 8])
    }

    io.save("./{name}.txt", habits.respell(scribe, words), durable: false)
    io.save("plain/{name}.txt", plainly(words.join(" ")), durable: false)
  }

  paths: List<Path> = names.map(name => "./{name}.txt")
  plain_paths: List<Path> = names.map(name => "plain/{name}.txt")
  found = exec.output(
    "{program} report --spelling rules.txt saga/base.txt {exec.any_argument(paths)}",
    timeout: 20s,
  )
  expected = exec.output("{program} report plain/base.txt {exec.any_argument(plain_paths)}")

  if reader.sharing(found) != reader.sharing(expected) { panic("the variants aren't the same") }
  for name in names {
    if reader.distance(found, name) != reader.distance(expected, name) {
      panic("the distance of {name} isn't the same")
    }
  }
}
