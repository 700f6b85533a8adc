// Runs the built program, $PROGRAM, on 72 copies of a text of 200,000 words.
import codec
import exec
import io
import sha256
import ./load

// The hash of the report that comes of aligning each copy whole, and then revising its long gaps.
const expected = "a78ffee08f2480f38b4ba90fc88dd7302fbb3ae6f419df35797cd50f35172f99"

fn main() {
  program = Env.get("PROGRAM") else panic("PROGRAM isn't set")
  var paths = List<Path>()
  load.tradition(1, 200_000, 72, (number, text) => {
    path: Path = "./M{number.zero_pad(2)}.txt"
    io.save(path, text, durable: false)
    paths.push(path)
  })

  report = exec.output("{program} report {exec.any_argument(paths)}", timeout: 60s)
  found = codec.hex(sha256.sha256(report))
  if found != expected { panic("the report has changed, and its hash is {found}") }

  printed = exec.output("{program} report --out saved.txt {exec.any_argument(paths)}", timeout: 60s)
  if not printed.is_empty() { panic("something was printed with --out") }
  if io.read_text("saved.txt") != report { panic("the saved report isn't the printed one") }
}
