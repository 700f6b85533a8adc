// Lays out the report: a summary of the copies, and then their readings by passage.
import cores
import unicode
import ./apparatus
import ./collation { Collation }
import ./entries { Label }
import ./letters
import ./manuscript { Manuscript }
import ./pen
import ./variants { section_words }

// Prints the report a section at a time, while other cores work on the next few.
pub fn print(base_name: Str, saga: Manuscript, copy_names: [Text], collations: [Collation]) {
  names = copy_names.map(name => label(name))
  words = counted(saga.ids.size, "word")
  passages = counted(saga.passage_count(), "passage")
  Stdout.write("Base: {label(base_name)}, {words} in {passages}\n\n{summary(names, collations)}")
  if collations.all(found => found.variants.count == 0) {
    Stdout.write("\nEvery copy agrees with the base.\n")
    return
  }

  labels =
    names.map(name => Label { text: " {name}{" ".repeat(letters.padding)}", size: name.size + 1 })
  _ = cores.fold(
    List.filled_by(saga.ids.size / section_words + 1, number => number),
    :in_order,
    -1,
    number => entries.write(saga, labels, number, apparatus.gather(collations, number)),
    (edit last_passage, take written) => if written is some(page) {
      Stdout.write(
        page.text[if page.first_passage == last_passage { page.heading_size } else { 0 }..]
      )
      last_passage = page.last_passage
    },
  )
}

fn summary(names: [Text], collations: [Collation]) -> Text {
  var rows: List<List<Text>> = [["Copy", "Words", "Distance", "Variants"]]
  for index, collation in collations {
    counts = [collation.word_count, collation.distance, collation.variants.count]
    var row: List<Text> = [names[index]]
    for count in counts { row.push(count.with_commas()) }
    rows.push(row)
  }

  unicode.format_table(rows, [:left, :right, :right, :right])
}

fn counted(count: Int, noun: Str) -> Text {
  "{count.with_commas()} {noun}{if count == 1 { "" } else { "s" }}"
}

// A name is quoted if it could be taken for several, for another, or for part of the layout.
fn label(name: Str) -> Text {
  is_plain = name.char_list().all(c => {
    is_visible_letter = unicode.is_letter(c) and not unicode.is_default_ignorable(c)
    is_visible_letter or c.is_digit() or c is '.' | '-' | '_' | '/'
  })

  if is_plain and not name.is_empty() { name } else { quote(name) }
}

fn quote(text: Str) -> Text { "\"{pen.escape(text)}\"" }
