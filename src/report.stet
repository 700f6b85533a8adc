// Lays out the report: a summary of the copies, and then their readings by passage.
import unicode
import ./apparatus
import ./collation { Collation }
import ./manuscript { Manuscript }
import ./variants { Variant, section_words }

data Reading { variant: Variant, witnesses: List<Int> }

// Longer quotations from the base are cut down to their ends. A copy's words never are.
const max_lemma_words = 10
const lemma_end_words = 3

pub fn write(
  base_name: Str,
  saga: Manuscript,
  copy_names: [Text],
  collations: [Collation],
) -> Text {
  base_words = saga.words()
  names = copy_names.map(name => label(name))
  words = counted(saga.ids.size, "word")
  passages = counted(saga.passage_count(), "passage")
  var out = "Base: {label(base_name)}, {words} in {passages}\n\n"
  out.add(summary(names, collations))

  var readings = List<Reading>()
  for number in 0..=saga.ids.size / section_words {
    section = apparatus.gather(collations, number)
    for reading in section.readings {
      var witnesses = List<Int>()
      section.each_witness(reading, index => witnesses.push(index))
      readings.push(Reading { variant: variants.unpack(number, reading.record), witnesses })
    }
  }

  if readings.is_empty() { out.add("\nEvery copy agrees with the base.\n") }
  for group in readings.chunks_by(reading => passage_of(saga, reading.variant)) {
    passage = passage_of(saga, group[0].variant)
    out.add(if passage == 0 { "\nBefore the first passage\n" } else { "\nPassage {passage}\n" })
    for place in group.chunks_by(reading => (reading.variant.start, reading.variant.end)) {
      out.add(entry(saga, base_words, place, names))
    }
  }

  out
}

fn summary(names: [Text], collations: [Collation]) -> Text {
  var rows: List<List<Text>> = [["Copy", "Words", "Distance", "Variants"]]
  for index, collation in collations {
    counts = [collation.word_count, collation.distance, collation.variants.count]
    var row: List<Text> = [names[index]]
    for count in counts { row.push(count.with_commas()) }
    rows.push(row)
  }

  unicode.format_table(rows, [:left, :right, :right, :right])
}

// An addition goes with the word before it, and is in passage 0 if there's none.
fn passage_of(saga: Manuscript, variant: Variant) -> Int {
  if variant.end == 0 { 0 } else { saga.locate(min(variant.start, variant.end - 1)).passage }
}

// One line, for all the readings of one place in the base.
fn entry(saga: Manuscript, words: [Str], readings: [Reading], names: [Text]) -> Text {
  variant = readings[0].variant
  (place, lemma) = if variant.end == 0 {
    ("start", "")
  } else if variant.start == variant.end {
    ("after {address(saga, variant.end - 1)}", lemma_of(words[variant.end - 1..variant.end]))
  } else {
    (range(saga, variant.start, variant.end), lemma_of(words[variant.start..variant.end]))
  }

  "  {place.pad_end(15)} {lemma}{readings.map(reading => describe(reading, names)).join("; ")}\n"
}

fn address(saga: Manuscript, index: Int) -> Text {
  location = saga.locate(index)
  "{location.passage}.{location.word}"
}

fn range(saga: Manuscript, start: Int, end: Int) -> Text {
  first = address(saga, start)
  if end - start == 1 { first } else { "{first}-{address(saga, end - 1)}" }
}

// The base's words for an entry, closed by the editors' bracket.
fn lemma_of(words: [Str]) -> Text {
  if words.size <= max_lemma_words { return "{quote(words.join(" "))}] " }

  opening = quote(words.first_items(lemma_end_words).join(" "))
  close = quote(words.last_items(lemma_end_words).join(" "))
  "{opening} … {close} ({counted(words.size, "word")})] "
}

fn describe(reading: Reading, names: [Text]) -> Text {
  variant = reading.variant
  witnesses = reading.witnesses.map(index => names[index]).join(" ")
  if variant.reading.is_empty() { return "omitted {witnesses}" }

  words = quote(variant.reading)
  if variant.start == variant.end { "added {words} {witnesses}" } else { "{words} {witnesses}" }
}

fn counted(count: Int, noun: Str) -> Text {
  "{count.with_commas()} {noun}{if count == 1 { "" } else { "s" }}"
}

// A name is quoted if it could be taken for several, or for part of the layout.
fn label(name: Str) -> Text {
  is_plain = name.char_list().all(c => {
    unicode.is_letter(c) or c.is_digit() or c is '.' | '-' | '_' | '/'
  })

  if is_plain and not name.is_empty() { name } else { quote(name) }
}

// The escapes keep any word from being taken for the layout, or from steering a terminal.
fn quote(text: Str) -> Text {
  var out = "\""
  for c in text.chars {
    if c is '"' | '\\' { out.push('\\') }
    if c.is_unsafe_to_print() { out.add("\\u\{{Int(c).hex(1)}}") } else { out.push_char(c) }
  }

  out + "\""
}
