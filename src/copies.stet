// Reads and collates the copies, one on each core and a piece at a time.
import cores
import io
import ./collation { Collation }
import ./draft { Draft }
import ./manuscript { Manuscript }

// A failure is kept as a value until its turn, so that it's always the first bad file that's named.
type Outcome = collated(Collation) | failed(io.Error)

pub fn collate_all(base: Manuscript, paths: [Path]) -> List<Collation> {
  cores.fold(
    paths,
    :in_order,
    List<Collation>(),
    path => Outcome.collated(collation.collate(base, read(base, path))) catch e { :failed(e) },
    (edit collations, take outcome) => match take outcome {
      :collated(found) => collations.push(found)
      :failed(e) => fail e
    },
  )
}

// A pipe can only be read whole, and so is a file that changes under us.
fn read(base: Manuscript, path: Path) -> Draft {
  file = io.open(path)
  rough = if file.stat().kind is :file {
    read_pieces(base, file) catch io.Error { reason: :changed, .. } { read_whole(base, file) }
  } else {
    read_whole(base, file)
  }

  rough else fail file.error(:not_utf8)
}

fn read_pieces(base: Manuscript, file: io.File) -> Draft? {
  file.fail_if_changed(
    () => draft.read(base, read_at: (at, edit piece) => file.read_at(at, edit piece))
  )
}

fn read_whole(base: Manuscript, file: io.File) -> Draft? { draft.of_bytes(base, file.read_all()) }
