// Measures the peak memory of the built program, $PROGRAM, on a dozen copies of fifty thousand
// words.
//
// Linux counts this script's own peak for its child too, so the script has to stay small.
import exec
import io
import unix
import ./own_spelling { Habits }

// At a bit for each cell, the full table of one copy would take 312 MB, or 156 MB for half a copy.
const max_bytes = 80_000_000

fn expect_small(program: Setting, kind: Str, paths: [Path], has_spelling: Bool = false) {
  copies = exec.any_argument(paths)
  outcome = if has_spelling {
    exec.start("{program} report --spelling rules.txt saga/base.txt {copies}")
  } else {
    exec.start("{program} report saga/base.txt {copies}")
  }

  :started(child) = outcome else panic("the program didn't start")
  _ = Exec.wait_without_reaping(child)
  :ok(_, _, child_peak) = Exec.resource_usage(child) else panic("the child's peak isn't known")
  :ok(_, _, own_peak) = Process.resource_usage() else panic("the script's peak isn't known")
  if exec.wait_for_end(child) is not :exited(0) { panic("the report on {kind} failed") }

  peak = child_peak else own_peak
  if peak > max_bytes { panic("the report on {kind} took {peak} bytes") }
}

// Makes a dozen copies from the words of the ones in a folder.
fn recopy(folder: Path, kind: Str, rewrite: fn([Str]) -> Text) -> List<Path> {
  io.make_folders("./{kind}")
  io.list_names(folder).map(name => {
    path: Path = "./{kind}/{name}"
    io.save(path, rewrite(io.read_text("{folder}/{name}").words().list()), durable: false)
    path
  })
}

fn main() {
  program = Env.get("PROGRAM") else panic("PROGRAM isn't set")
  _ = exec.output("{program} invent --out saga --words 50000 --copies 12")
  _ = exec.output("{program} invent --out other --words 50000 --copies 12 --seed 2")

  expect_small(program, "close copies", recopy("saga/copies", "close", words => words.join(" ")))

  // These have few anchors or none, so their windows are as large as they can be.
  halves = recopy("saga/copies", "halves", words => (words[..10_000] + words[35_000..]).join(" "))
  expect_small(program, "copies that skip half", halves)

  swapped = recopy("saga/copies", "swapped", words => (words[25_000..] + words[..25_000]).join(" "))
  expect_small(program, "copies whose halves are swapped", swapped)

  // Each of these is one long gap, which is searched for its runs.
  excerpts = recopy("saga/copies", "excerpts", words => {
    words.chunks(28).map(chunk => chunk.first_items(8).join(" ")).join(" ")
  })

  expect_small(program, "copies that are excerpts", excerpts)
  expect_small(
    program,
    "unrelated texts",
    recopy("other/copies", "unrelated", words => words.join(" ")),
  )

  habits = Habits(io.read_text("saga/base.txt"))
  io.save("rules.txt", habits.file(), durable: false)
  folders: List<Path> = ["saga/copies", "halves", "other/copies"]
  for folder in folders {
    var scribe = -1
    respelled = recopy(folder, "respelled", words => {
      scribe += 1
      habits.respell(scribe, words)
    })

    expect_small(program, "{folder}, respelled", respelled, has_spelling: true)
  }
}
