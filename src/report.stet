// Lays out the report: a summary of the copies, and then their readings by passage.
import cores
import unicode
import ./apparatus { Section }
import ./collation { Collation }
import ./entries { Label, Page }
import ./letters
import ./loose { Wording }
import ./manuscript { Manuscript }
import ./output { Output }
import ./pen
import ./variants { section_words }

// The base and each copy's collation with it, by words as they're written or by regular forms.
pub type Findings =
  | exact(base: Manuscript, collations: List<Collation>)
  | loose(base: loose.Base, collations: List<Collation>, wordings: List<Wording>)

// What a report calls its files.
pub data Names { base: Text, copies: List<Text>, spelling: Text? }

pub fn write(names: Names, findings: Findings, take out: Output) -> Output {
  copy_names = names.copies.map(name => label(name))
  match findings {
    :exact(base, collations) => {
      word_counts = collations.map(found => found.word_count)
      out.add("{title(names.base, base)}\n\n{summary(copy_names, word_counts, collations)}")
      write_entries(out, copy_names, collations, base.ids.size, (labels, number, section) => {
        entries.write(base, labels, number, section)
      })
    }
    :loose(base, collations, wordings) => {
      word_counts = wordings.map(wording => wording.word_count)
      out.add("{title(names.base, base.written)}\nIgnoring {ignored(names.spelling)}\n\n")
      out.add(summary(copy_names, word_counts, collations))
      write_entries(
        out,
        copy_names,
        collations,
        base.regular.ids.size,
        (labels, number, section) => {
          entries.write_loose(base, wordings, labels, number, section)
        },
      )
    }
  }
}

fn ignored(spelling_name: Text?) -> Text {
  name = spelling_name else return "capitals and punctuation"
  "capitals, punctuation and the spellings in {label(name)}"
}

fn title(base_name: Str, base: Manuscript) -> Text {
  words = counted(base.ids.size, "word")
  "Base: {label(base_name)}, {words} in {counted(base.passage_count(), "passage")}"
}

type Progress { out: Output, last_passage: Int }

// Writes a section at a time, while other cores work on the next few. `row_count` is how many of
// the base's words were aligned.
inline fn write_entries(
  take out: Output,
  names: [Text],
  collations: [Collation],
  row_count: Int,
  page_of: concurrent fn([Label], Int, Section) -> Page?,
) -> Output {
  if collations.all(found => found.variants.count == 0) {
    out.add("\nEvery copy agrees with the base.\n")
    return out
  }

  labels =
    names.map(name => Label { text: " {name}{" ".repeat(letters.padding)}", size: name.size + 1 })
  done = cores.fold(
    List.filled_by(row_count / section_words + 1, number => number),
    :in_order,
    Progress { out, last_passage: -1 },
    number => page_of(labels, number, apparatus.gather(collations, number)),
    (edit progress, take written) => if written is some(page) {
      start = if page.first_passage == progress.last_passage { page.heading_size } else { 0 }
      progress.out.add(page.text[start..])
      progress.last_passage = page.last_passage
    },
  )

  take done.out
}

fn summary(names: [Text], word_counts: [Int], collations: [Collation]) -> Text {
  var rows: List<List<Text>> = [["Copy", "Words", "Distance", "Variants"]]
  for index, collation in collations {
    counts = [word_counts[index], collation.distance, collation.variants.count]
    var row: List<Text> = [names[index]]
    for count in counts { row.push(count.with_commas()) }
    rows.push(row)
  }

  unicode.format_table(rows, [:left, :right, :right, :right])
}

fn counted(count: Int, noun: Str) -> Text {
  "{count.with_commas()} {noun}{if count == 1 { "" } else { "s" }}"
}

// A name is quoted if it could be taken for several, for another, or for part of the layout.
fn label(name: Str) -> Text {
  is_plain = name.char_list().all(c => {
    is_visible_letter = unicode.is_letter(c) and not unicode.is_default_ignorable(c)
    is_visible_letter or c.is_digit() or c is '.' | '-' | '_' | '/'
  })

  if is_plain and not name.is_empty() { name } else { quote(name) }
}

fn quote(text: Str) -> Text { "\"{pen.escape(text)}\"" }
