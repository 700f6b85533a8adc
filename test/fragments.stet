// Runs the built program, $PROGRAM, on a dozen fragments of a saga of fifty thousand words, and on
// a dozen whole copies of a base that's a fragment.
import exec
import io
import ./dozen { names }
import ./reader

// Leaves out `skipped` words and keeps the next `kept`, over and over.
fn excerpts(words: [Str], skipped: Int, kept: Int) -> List<Str> {
  var found = List<Str>()
  for start in skipped..words.size by skipped + kept {
    found.extend(words[start..].first_items(kept))
  }

  found
}

fn expect_collated(program: Setting, kind: Str, base: [Str], copies: [List<Str>]) {
  io.save("base.txt", base.join(" "), durable: false)
  paths: List<Path> = names.map(name => "./{name}.txt")
  for index, words in copies { io.save(paths[index], words.join(" "), durable: false) }

  output = exec.output("{program} report base.txt {exec.any_argument(paths)}", timeout: 20s)
  report = output.utf8() else panic("the report isn't UTF-8")
  for index, words in copies {
    if reader.restore([base.list()], report, names[index]).join(" ") != words.join(" ") {
      panic("the report on {kind} doesn't reproduce {names[index]}")
    }
  }
}

fn main() {
  program = Env.get("PROGRAM") else panic("PROGRAM isn't set")
  _ = exec.output("{program} invent --out saga --words 50000 --copies 1")
  (base_text, copy_text) = (io.read_text("saga/base.txt"), io.read_text("saga/copies/A.txt"))
  (base, witness) = (base_text.words().list(), copy_text.words().list())
  leaves = [40, 300, 2000, 20_000].map(size => witness[25_000..][..size].list())
  abridgments =
    [20, 100, 500, 5000].flat_map(skipped => [8, 19].map(kept => excerpts(witness, skipped, kept)))
  expect_collated(program, "leaves and excerpts", base, leaves + abridgments)

  // These are the slowest. Each copy is one gap with up to 1,785 runs to split it at, all of one
  // size. In the second text those are all alike, so any could go in any place.
  numbers = List.filled_by(50_000, at => "{at}")
  refrains: List<Text> = List.filled_by(50_000, at => if at % 28 < 20 { "x" } else { "a" })
  for text in [numbers, refrains] {
    whole = text.map(word => word[..])
    short = excerpts(whole, 20, 8)
    expect_collated(program, "the shortest excerpts", whole, List.filled(names.size, short))
    expect_collated(program, "a base of excerpts", short, List.filled(names.size, whole))
  }
}
