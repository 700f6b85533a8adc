// Lays out the report: a summary of the copies, and then their readings by passage.
import cores
import unicode
import ./apparatus { Section }
import ./collation { Collation }
import ./entries { Label, Page }
import ./letters
import ./loose { Wording }
import ./manuscript { Manuscript }
import ./output { Output }
import ./pen
import ./variants { section_words }

pub fn print(
  base_name: Str,
  saga: Manuscript,
  copy_names: [Text],
  collations: [Collation],
  take out: Output,
) -> Output {
  names = copy_names.map(name => label(name))
  word_counts = collations.map(found => found.word_count)
  out.add("{title(base_name, saga)}\n\n{summary(names, word_counts, collations)}")
  print_entries(out, names, collations, saga.ids.size, (labels, number, section) => {
    entries.write(saga, labels, number, section)
  })
}

// `rules_name` is the spelling file's, if there is one.
pub fn print_loose(
  base_name: Str,
  rules_name: Text?,
  base: loose.Base,
  copy_names: [Text],
  collations: [Collation],
  wordings: [Wording],
  take out: Output,
) -> Output {
  names = copy_names.map(name => label(name))
  word_counts = wordings.map(wording => wording.word_count)
  ignored: Text = if rules_name is some(name) {
    "capitals, punctuation and the spellings in {label(name)}"
  } else {
    "capitals and punctuation"
  }

  out.add("{title(base_name, base.written)}\nIgnoring {ignored}\n\n")
  out.add(summary(names, word_counts, collations))
  print_entries(out, names, collations, base.regular.ids.size, (labels, number, section) => {
    entries.write_loose(base, wordings, labels, number, section)
  })
}

fn title(base_name: Str, saga: Manuscript) -> Text {
  words = counted(saga.ids.size, "word")
  "Base: {label(base_name)}, {words} in {counted(saga.passage_count(), "passage")}"
}

type Progress { out: Output, last_passage: Int }

// Prints a section at a time, while other cores work on the next few. `row_count` is how many of
// the base's words were aligned.
inline fn print_entries(
  take out: Output,
  names: [Text],
  collations: [Collation],
  row_count: Int,
  write: concurrent fn([Label], Int, Section) -> Page?,
) -> Output {
  if collations.all(found => found.variants.count == 0) {
    out.add("\nEvery copy agrees with the base.\n")
    return out
  }

  labels =
    names.map(name => Label { text: " {name}{" ".repeat(letters.padding)}", size: name.size + 1 })
  done = cores.fold(
    List.filled_by(row_count / section_words + 1, number => number),
    :in_order,
    Progress { out, last_passage: -1 },
    number => write(labels, number, apparatus.gather(collations, number)),
    (edit progress, take written) => if written is some(page) {
      start = if page.first_passage == progress.last_passage { page.heading_size } else { 0 }
      progress.out.add(page.text[start..])
      progress.last_passage = page.last_passage
    },
  )

  take done.out
}

fn summary(names: [Text], word_counts: [Int], collations: [Collation]) -> Text {
  var rows: List<List<Text>> = [["Copy", "Words", "Distance", "Variants"]]
  for index, collation in collations {
    counts = [word_counts[index], collation.distance, collation.variants.count]
    var row: List<Text> = [names[index]]
    for count in counts { row.push(count.with_commas()) }
    rows.push(row)
  }

  unicode.format_table(rows, [:left, :right, :right, :right])
}

fn counted(count: Int, noun: Str) -> Text {
  "{count.with_commas()} {noun}{if count == 1 { "" } else { "s" }}"
}

// A name is quoted if it could be taken for several, for another, or for part of the layout.
fn label(name: Str) -> Text {
  is_plain = name.char_list().all(c => {
    is_visible_letter = unicode.is_letter(c) and not unicode.is_default_ignorable(c)
    is_visible_letter or c.is_digit() or c is '.' | '-' | '_' | '/'
  })

  if is_plain and not name.is_empty() { name } else { quote(name) }
}

fn quote(text: Str) -> Text { "\"{pen.escape(text)}\"" }
