// Writes the report's entries for one section of the base, with their passages' headings.
import ./apparatus { Reading, Section }
import ./letters
import ./loose { Wording }
import ./manuscript { Manuscript, Passage }
import ./pen { Pen, snippet }
import ./variants { Header, section_words }

// Longer quotations from the base are cut down to their ends. A copy's words never are.
const max_lemma_words = 10
const lemma_end_words = 3

// The column that a lemma starts in, unless its place is too long.
const lemma_column = 18

const indent = snippet("  ")
const space = snippet(" ")
const line_end = snippet("\n")
const passage_word = snippet("Passage ")
const after = snippet("after ")
const point = snippet(".")
const dash = snippet("-")
const quote = snippet(`"`)
const close_lemma = snippet(`"] `)
const next_reading = snippet("; ")
const next_spelling = snippet(` = "`)
const reading_openers = [snippet(`"`), snippet(`added "`), snippet("omitted")]

// A copy's name with a space before it, which is the first `size` bytes of some padded text.
pub data Label { text: Text, size: Int }

// The text starts with the heading of `first_passage`, even if the section before ended in that.
pub data Page { text: List<u8>, heading_size: Int, first_passage: Int, last_passage: Int }

// Returns none if the section has no readings.
pub simd fn write(base: Manuscript, labels: [Label], number: Int, section: Section) -> Page? {
  if section.readings.is_empty() { return none }

  for id in base.ids[number * section_words..].first_items(section_words) {
    base.lexicon.prefetch(id)
  }

  lay_out(
    base,
    number,
    section,
    (start, end) => (start, end),
    (edit out, reading, header) => {
      size = header.text_end - header.text_start
      out.put(opener(header))
      out.add_escaped(reading.record[header.text_start..], size)
      out.put_if(size > 0, quote)
      section.each_witness(reading, index => add_label(edit out, labels[index]))
    },
  )
}

// Like `write`, for a section of the base's regular text.
pub simd fn write_loose(
  base: loose.Base,
  wordings: [Wording],
  labels: [Label],
  number: Int,
  section: Section,
) -> Page? {
  if section.readings.is_empty() { return none }

  lay_out(
    base.written,
    number,
    section,
    (start, end) => base.written_place(start, end),
    (edit out, reading, header) => {
      out.put(opener(header))
      if header.text_end == header.text_start {
        section.each_witness(reading, index => add_label(edit out, labels[index]))
      } else {
        start = number * section_words + header.offset
        var spellings = Map<Text, List<Int>>()
        section.each_witness(reading, index => {
          spellings.get_or_insert(wordings[index].reading_at(start), []).push(index)
        })

        add_spellings(edit out, labels, spellings)
      }
    },
  )
}

// `place_of` says where a variant is in `base`, and `add_reading` writes a reading with its copies.
inline fn lay_out(
  base: Manuscript,
  number: Int,
  section: Section,
  place_of: fn(Int, Int) -> (Int, Int),
  add_reading: fn(edit Pen, Reading, Header),
) -> Page {
  var out = Pen(48 * section.readings.size), heading_size = 0, first_passage = 0
  var passage = base.passage(0), last_start = -1, last_end = -1
  for reading in section.readings {
    header = variants.header(reading.record)
    row = number * section_words + header.offset
    (start, end) = place_of(row, row + header.rows)
    if (start == last_start) & (end == last_end) {
      out.put(next_reading)
    } else {
      // An addition goes with the word before it, and is in passage 0 if there's none.
      first_word = min(start, end - 1)
      is_first = out.size == 0
      out.put_if(not is_first, line_end)
      if is_first or first_word >= passage.end {
        passage = base.passage_of(first_word, passage)
        add_heading(edit out, passage.number)
        if is_first { (heading_size, first_passage) = (out.size, passage.number) }
      }

      add_place(edit out, base, passage, start, end)
      if end > 0 { add_lemma(edit out, base, first_word, end) }
      (last_start, last_end) = (start, end)
    }

    add_reading(edit out, reading, header)
  }

  out.put(line_end)
  Page { text: out.into_bytes(), heading_size, first_passage, last_passage: passage.number }
}

// A reading starts with this, which has its first quote unless it's an omission.
inline fn opener(header: Header) -> pen.Snippet {
  reading_openers[Int(header.rows == 0) + 2 * Int(header.text_end == header.text_start)]
}

inline fn add_label(edit out: Pen, label: Label) { out.add_start(label.text, label.size) }

// Writes each spelling of a reading with its copies, after the first one's opening quote.
inline fn add_spellings(edit out: Pen, labels: [Label], spellings: Map<Text, List<Int>>) {
  var is_first = true
  for text, witnesses in spellings {
    out.put_if(not is_first, next_spelling)
    out.add(pen.escape(text))
    out.put(quote)
    for index in witnesses { add_label(edit out, labels[index]) }
    is_first = false
  }
}

inline fn add_heading(edit out: Pen, passage: Int) {
  out.put(line_end)
  if passage == 0 {
    out.add("Before the first passage")
  } else {
    out.put(passage_word)
    out.add_number(passage)
  }

  out.put(line_end)
}

// Starts an entry's line, as far as its lemma. The place starts in `passage`.
inline fn add_place(edit out: Pen, base: Manuscript, passage: Passage, start: Int, end: Int) {
  line_start = out.size
  out.put(indent)
  if end == 0 {
    out.add("start")
  } else {
    out.put_if(start == end, after)
    add_address(edit out, passage, min(start, end - 1))
    if end - start > 1 {
      out.put(dash)
      add_address(edit out, base.passage_of(end - 1, passage), end - 1)
    }
  }

  out.pad_to(max(line_start + lemma_column, out.size + 1))
}

// A passage's words are numbered from 1.
inline fn add_address(edit out: Pen, passage: Passage, index: Int) {
  out.add_number(passage.number)
  out.put(point)
  out.add_number(index - passage.start + 1)
}

// The base's words for an entry, closed by the editors' bracket.
inline fn add_lemma(edit out: Pen, base: Manuscript, start: Int, end: Int) {
  out.put(quote)
  if end - start <= max_lemma_words {
    add_words(edit out, base, start, end)
    out.put(close_lemma)
  } else {
    add_words(edit out, base, start, start + lemma_end_words)
    out.add(`" … "`)
    add_words(edit out, base, end - lemma_end_words, end)
    out.add("\" ({(end - start).with_commas()} words)] ")
  }
}

inline fn add_words(edit out: Pen, base: Manuscript, start: Int, end: Int) {
  for index in start..end {
    text = base.lexicon.text_from(base.ids[index])
    out.put_if(index > start, space)
    out.add_escaped(text, letters.word_size(text, 0))
  }
}
