// The whole report, written plainly and from the full table. It shares no code with the program.
import unicode
import ./full_table
import ./plain_spelling { Rules }

// The copy has `reading` for the base's words from `start` up to but not including `end`.
pub data Variant { start: Int, end: Int, reading: Text }

pub data Collation { word_count: Int, distance: Int, variants: List<Variant> }

// Returns the words, and the passage that each is in and its number there.
pub fn parse(text: Str) -> (List<Text>, List<(Int, Int)>) {
  var words = List<Text>(), places = List<(Int, Int)>(), passage = 0, number = 0
  for line in text.replace("\r\n", "\n").replace("\r", "\n").replace("\u{2029}", "\n\n").lines() {
    if unicode.words(line).is_empty() { number = 0 }
    for word in unicode.words(line) {
      if number == 0 { passage += 1 }
      number += 1
      words.push(word)
      places.push((passage, number))
    }
  }

  (words, places)
}

pub fn collate(base_text: Str, witness_text: Str) -> Collation {
  (witness, _) = parse(witness_text)
  (distance, places) = compare(parse(base_text).0, witness)
  variants = places.map(((start, end, first, last)) => {
    Variant { start, end, reading: witness[first..last].join(" ") }
  })

  Collation { word_count: witness.size, distance, variants }
}

// Returns the distance, and the variants' places.
fn compare(base: [Text], witness: [Text]) -> (Int, List<Place>) {
  (base_ids, witness_ids) = numbered(base, witness)
  found = afresh(base_ids, witness_ids, (0, base.size, 0, witness.size))
  places =
    reach_edges(base_ids, witness_ids, found, gap => split(base_ids, witness_ids, gap) else [gap])
  (full_table.distance(base_ids, witness_ids), places)
}

fn numbered(base: [Text], witness: [Text]) -> (List<Int>, List<Int>) {
  var ids = Map<Text, Int>()
  for at, word in base + witness { ids[word] = at }
  (base.map(word => ids[word]), witness.map(word => ids[word]))
}

// The forms of the words that aren't marks, and where those words are. With no rules, a word is its
// own form.
fn regular(words: [Text], rules: Rules?) -> (List<Text>, List<Int>) {
  var forms = List<Text>(), indexes = List<Int>()
  for index, word in words {
    form: Text = if rules is some(given) { given.form(word) } else { word }
    if form != "" {
      forms.push(form)
      indexes.push(index)
    }
  }

  (forms, indexes)
}

// From the first word to the last. If there are none, it's just after the word before.
fn written_span(indexes: [Int], start: Int, end: Int) -> (Int, Int) {
  if start < end { return (indexes[start], indexes[end - 1] + 1) }

  after = if start == 0 { 0 } else { indexes[start - 1] + 1 }
  (after, after)
}

// A place is where a stretch starts and ends in the base, and then in the copy.
type Place = (Int, Int, Int, Int)

fn gap_of(place: Place) -> Int { ((place.1 - place.0) - (place.3 - place.2)).abs() }

fn afresh(base: [Int], witness: [Int], place: Place) -> List<Place> {
  (start, end, first, last) = place
  differences = full_table.alignment(base[start..end], witness[first..last]).1
    .map(at => (start + at.0, start + at.1, first + at.2, first + at.3))
  join_long_gaps(differences).flat_map(variant => split(base, witness, variant) else [variant])
}

fn reach_edges(
  base: [Int],
  witness: [Int],
  take places: List<Place>,
  parts_of: fn(Place) -> List<Place>,
) -> List<Place> {
  if places.find_where(place => gap_of(place) >= 20) is some(at) {
    (start, end, first, last) = places[at]
    if start < 8 or first < 8 {
      gap = trim_start(base, witness, trim_end(base, witness, (0, end, 0, last)))
      places = parts_of(gap) + places[at + 1..]
    }
  }

  if places.find_last_where(place => gap_of(place) >= 20) is some(at) {
    (start, end, first, last) = places[at]
    if base.size - end < 8 or witness.size - last < 8 {
      whole = (start, base.size, first, witness.size)
      gap = trim_end(base, witness, trim_start(base, witness, whole))
      places = places[..at] + parts_of(gap)
    }
  }

  places.filter(place => place.0 < place.1 or place.2 < place.3)
}

fn trim_start(base: [Int], witness: [Int], place: Place) -> Place {
  var (start, end, first, last) = place
  while start < end and first < last and base[start] == witness[first] {
    (start, first) = (start + 1, first + 1)
  }

  (start, end, first, last)
}

fn trim_end(base: [Int], witness: [Int], place: Place) -> Place {
  var (start, end, first, last) = place
  while start < end and first < last and base[end - 1] == witness[last - 1] {
    (end, last) = (end - 1, last - 1)
  }

  (start, end, first, last)
}

// Whether any gap is split, before or after it reaches an edge.
pub fn splits_a_gap(base: [Text], witness: [Text]) -> Bool {
  (base_ids, witness_ids) = numbered(base, witness)
  joined = join_long_gaps(full_table.alignment(base_ids, witness_ids).1)
  var is_split = joined.any(variant => split(base_ids, witness_ids, variant) is not none)
  _ = reach_edges(base_ids, witness_ids, joined, gap => {
    if split(base_ids, witness_ids, gap) is not none { is_split = true }
    [gap]
  })

  is_split
}

// Returns none unless it's a long gap with a run of 8 words.
fn split(base: [Int], witness: [Int], place: Place) -> List<Place>? {
  if gap_of(place) < 20 { return none }

  (before, after) = try sides_of_run(base, witness, place, 8)
  [before, after].flat_map(side => split(base, witness, side) else afresh(base, witness, side))
}

// Tries a run from every pair of words. Returns none if all are shorter than `min_size`.
pub fn sides_of_run<T: Equal>(
  base: [T],
  witness: [T],
  place: Place,
  min_size: Int,
) -> (Place, Place)? {
  (start, end, first, last) = place
  var choices = List<(Place, Place)>(), longest = min_size
  for row in start..end {
    for column in first..last {
      var size = 0
      while row + size < end
          and column + size < last
          and base[row + size] == witness[column + size] {
        size += 1
      }

      if size > longest { (choices, longest) = ([], size) }
      if size == longest {
        choices.push(((start, row, first, column), (row + size, end, column + size, last)))
      }
    }
  }

  choices.min_by(((before, after)) => (min(gap_of(before), gap_of(after)), before.1, before.3))
}

fn join_long_gaps(differences: [Place]) -> List<Place> {
  var joined = List<Place>(), last_long: Int? = none
  for (start, end, first, last) in differences {
    if gap_of((start, end, first, last)) < 20 {
      joined.push((start, end, first, last))
    } else if last_long is some(at) and min(start - joined[at].1, first - joined[at].3) < 20 {
      joined.truncate(at + 1)
      joined[at] = (joined[at].0, end, joined[at].2, last)
    } else {
      last_long = joined.size
      joined.push((start, end, first, last))
    }
  }

  joined
}

// The copies are named C0, C1 and so on, and the spelling file is named rules.
pub fn report(base: Str, copies: [Str], rules: Rules? = none) -> Text {
  (words, places) = parse(base)
  (base_forms, base_indexes) = regular(words, rules)
  var rows: List<List<Text>> = [["Copy", "Words", "Distance", "Variants"]]
  var witnesses = Map<Variant, Map<Text, Text>>()  // the names for each spelling of each variant
  for index, text in copies {
    (written, _) = parse(text)
    (forms, indexes) = regular(written, rules)
    (distance, found) = compare(base_forms, forms)
    counts: List<Int> = [written.size, distance, found.size]
    rows.push(["C{index}"] + counts.map(count => count.with_commas()))
    for place in found {
      (start, end) = written_span(base_indexes, place.0, place.1)
      (first, last) = written_span(indexes, place.2, place.3)
      variant = Variant { start, end, reading: forms[place.2..place.3].join(" ") }
      edit spellings = witnesses.get_or_insert(variant, Map())
      spellings.get_or_insert(written[first..last].join(" "), "").add(" C{index}")
    }
  }

  passages = counted(places.last()?.0 else 0, "passage")
  var out = "Base: base, {counted(words.size, "word")} in {passages}\n"
  if rules is not none {
    out.add("Ignoring capitals, punctuation and the spellings in rules\n")
  }

  out.add("\n")
  out.add(unicode.format_table(rows, [:left, :right, :right, :right]))
  if witnesses.is_empty() { out.add("\nEvery copy agrees with the base.\n") }

  var heading = ""
  variants = witnesses.keys().sorted_by(variant => (variant.start, variant.end))
  for group in variants.chunks_by(variant => (variant.start, variant.end)) {
    (start, end) = (group[0].start, group[0].end)
    title: Text = if end == 0 {
      "Before the first passage"
    } else {
      "Passage {places[min(start, end - 1)].0}"
    }

    if title != heading { out.add("\n{title}\n") }
    heading = title
    readings = group.map(variant => describe(variant, witnesses[variant]))
    out.add("  {place_and_lemma(words, places, start, end)}{readings.join("; ")}\n")
  }

  out
}

fn place_and_lemma(words: [Text], places: [(Int, Int)], start: Int, end: Int) -> Text {
  if end == 0 { return "start".pad_end(16) }

  last = "{places[end - 1].0}.{places[end - 1].1}"
  place = match end - start {
    0 => "after {last}"
    1 => last
    else => "{places[start].0}.{places[start].1}-{last}"
  }

  lemma = words[min(start, end - 1)..end]
  if lemma.size <= 10 { return "{place.pad_end(15)} {quote(lemma.join(" "))}] " }

  ends = "{quote(lemma.first_items(3).join(" "))} … {quote(lemma.last_items(3).join(" "))}"
  "{place.pad_end(15)} {ends} ({counted(lemma.size, "word")})] "
}

fn describe(variant: Variant, spellings: Map<Text, Text>) -> Text {
  if variant.reading.is_empty() { return "omitted{spellings[""]}" }

  quoted = spellings.map((text, names) => quote(text) + names)
  "{if variant.start == variant.end { "added " } else { "" }}{quoted.join(" = ")}"
}

fn counted(count: Int, noun: Str) -> Text {
  "{count.with_commas()} {noun}{if count == 1 { "" } else { "s" }}"
}

fn quote(text: Str) -> Text {
  var out = "\""
  for c in text.chars {
    if c is '"' | '\\' { out.push('\\') }
    is_hidden = c.is_unsafe_to_print() or unicode.is_default_ignorable(c)
    if is_hidden { out.add("\\u\{{Int(c).hex(1)}}") } else { out.push_char(c) }
  }

  out + "\""
}
