// Reads and collates the copies, one on each core. That's done a piece at a time, unless they're
// collated loosely.
import cores
import io
import ./collation { Collation }
import ./draft { Draft }
import ./loose { Wording }
import ./manuscript { Manuscript }
import ./sources
import ./proofs/words { words_of }

// A failure is kept as a value until its turn, so that it's always the first bad file that's named.
type Outcome<T> = collated(T) | failed(io.Error)

pub fn collate_all(base: Manuscript, paths: [Path]) -> List<Collation> {
  // Each path gets the collation of its own file, with this base.
  claim if succeeds { result.size == paths.size }
  claim if succeeds {
    every k, found in result {
      any collate_file(used, path) returned made {
        identical(used, base) and identical(path, paths[k]) and identical(made, found)
      }
    }
  }

  map_in_order(paths, path => collate_file(base, path))
}

pub fn collate_all_loosely(base: loose.Base, paths: [Path]) -> (List<Collation>, List<Wording>) {
  // Each path gets the collation and the wording of its own file, with this base.
  claim if succeeds { result.0.size == paths.size and result.1.size == paths.size }
  claim if succeeds {
    every k in 0..paths.size {
      any collate_file_loosely(used, path) returned made {
        identical(used, base)
          and identical(path, paths[k])
          and identical(made.0, result.0[k])
          and identical(made.1, result.1[k])
      }
    }
  }

  found = map_in_order(paths, path => collate_file_loosely(base, path))
  (found.map(pair => pair.0), found.map(pair => pair.1))
}

inline fn map_in_order<T: Copy + Owned>(
  paths: [Path],
  collate: concurrent fn(Path) -> T fails io.Error,
) -> List<T> {
  cores.fold(
    paths,
    :in_order,
    List<T>(),
    path => Outcome.collated(collate(path)) catch e { :failed(e) },
    (edit collations, take outcome) => match take outcome {
      :collated(found) => collations.push(found)
      :failed(e) => fail e
    },
  )
}

fn collate_file(base: Manuscript, path: Path) -> Collation {
  claim never uses files except [files.read]

  // Rules 1 and 2, from the bytes of a file that doesn't change.
  claim every contents: List<u8> {
    if succeeds and io.holds(path.display(), contents) {
      result.is_of(base.words, words_of(contents))
    }
  }

  file = io.open(path)
  collation.collate(base, read(base, file) else fail file.error(:not_utf8))
}

fn collate_file_loosely(base: loose.Base, path: Path) -> (Collation, Wording) {
  claim never uses files except [files.read]

  // Rules 1 and 2 for the regular forms, from the bytes of a file that doesn't change.
  claim every contents: List<u8> {
    if succeeds and io.holds(path.display(), contents) {
      result.0.is_of(base.regular.words, loose.forms_of(base.rules, words_of(contents)))
        and result.1.word_count == words_of(contents).size
    }
  }

  loose.collate(base, sources.read_manuscript(path))
}

// A pipe can only be read whole.
fn read(base: Manuscript, file: io.File) -> Draft? {
  claim if succeeds and result is some(rough) { is_draft_of(base, file.name, rough) }

  if file.stat().kind is not :file { return read_whole(base, file) }

  sources.read_steadily(file, () => read_pieces(base, file))
}

spec fn is_draft_of(base: Manuscript, name: Str, rough: Draft) -> Bool {
  rough.base_words == base.words and every contents: List<u8> {
    if io.holds(name, contents) { rough.words == words_of(contents) }
  }
}

fn read_pieces(base: Manuscript, file: io.File) -> Draft? {
  claim if succeeds and result is some(rough) { is_draft_of(base, file.name, rough) }

  var reader = draft.Reader(base)
  loop {
    invariant every contents: List<u8> {
      if io.holds(file.name, contents) { reader.has_read(contents) }
    }

    offset = reader.offset
    size = file.read_at(offset, edit reader.room())

    if reader.add(base, size) { return reader.finish(base) }
  }
}

fn read_whole(base: Manuscript, file: io.File) -> Draft? {
  claim if succeeds and result is some(rough) { is_draft_of(base, file.name, rough) }

  draft.of_bytes(base, file.read_all())
}
