import random
import system { FakeStdout }
import unicode
import /test/reader
import ./full_table
import ./plain
import ./samples
import ./spelling { Spelling }

fn printed(findings: Findings, copy_count: Int, spelling: Text? = none) -> Text {
  names = Names { base: "base", copies: List.filled_by(copy_count, at => "C{at}"), spelling }
  var out = FakeStdout.new()
  with Stdout = edit out { _ = write(names, findings, :stdout) }
  out.out.utf8() else panic("the report is UTF-8")
}

fn report_on(base_text: Str, copies: [Str]) -> Text {
  base = manuscript.parse(base_text)
  collations = copies.map(text => collation.of_text(base, text))
  printed(:exact(base, collations), copies.size)
}

fn loose_report_on(base_text: Str, copies: [Str], file: Text? = none) -> Text {
  rules = if file is some(text) { spelling.parse(text) } else { Spelling() }
  base = loose.Base(rules, manuscript.parse(base_text))
  found = copies.map(text => loose.collate(base, manuscript.parse(text)))
  findings = Findings.loose(base, found.map(pair => pair.0), found.map(pair => pair.1))
  printed(findings, copies.size, if file is none { none } else { "rules" })
}

fn entries(base: Str, copies: [Str]) -> List<Text> {
  report_on(base, copies)
    .lines()
    .filter(line => line.starts_with("  "))
    .map(line => { line.words().list().join(" ") })
}

test "every kind of entry" {
  expect report_on("Ketil rode north to the hall.\n\nThere he met the old king.", [
    "Ketil rowed north to the hall. There he met the king.",
    "Now Ketil rowed north to the hall. Amen. There he met the grey king.",
    "Ketil rode north to the old king.",
  ]) == """
    Base: base, 12 words in 2 passages

    Copy  Words  Distance  Variants
    C0       11         2         2
    C1       14         4         4
    C2        7         5         1

    Before the first passage
      start           added "Now" C1

    Passage 1
      1.2             "rode"] "rowed" C0 C1
      1.5-2.3         "the hall. There he met"] omitted C2
      after 1.6       "hall."] added "Amen." C1

    Passage 2
      2.5             "old"] omitted C0; "grey" C1

    """
}

test "a report with no variants says so" {
  expect report_on("a b", ["a\n\nb"]).ends_with("\nEvery copy agrees with the base.\n")
}

test "a long lemma is cut short, and a long reading is whole" {
  expect entries("a b c d e f g h i j k", ["1 2 3 4 5 6 7 8 9 10 11"])
    == [`1.1-1.11 "a b c" … "i j k" (11 words)] "1 2 3 4 5 6 7 8 9 10 11" C0`]
}

test "a word is escaped whether only the base has it, or only a copy" {
  expect entries(`a "b`, ["a c"]) == [`1.2 "\"b"] "c" C0`]
  expect entries("a b", ["a b", `a c\`]) == [`1.2 "b"] "c\\" C1`]
}

test "every invisible character is shown, in the base's words, in a copy's and in a name" {
  for code in 0..0x11_0000 {
    c = Char.of(u32(code)) else continue
    if not unicode.is_default_ignorable(c) { continue }

    shown = "\\u\{{code.hex(1)}}"
    expect entries("a{c}", ["b{c}"]) == ["1.1 \"a{shown}\"] \"b{shown}\" C0"]
    expect label("B{c}") == "\"B{shown}\""
  }
}

test "the base or a copy may be empty" {
  expect entries("", ["a b", ""]) == [`start added "a b" C0`]
  expect entries("a b", [""]) == [`1.1-1.2 "a b"] omitted C0`]
}

// Words that could be taken for the report's own.
table Word  | text: Str {
  plain     | "Þórr"
  omitted   | "omitted"
  name      | "C0"
  bracket   | `"]`
  semicolon | ";"
  equals    | "="
  respelled | "THÓRR."
  backslash | `\u{1b}\`
  control   | "\u{1b}"
  invisible | "\u{200b}"
}

test "the printed report reproduces every copy, and gives its true distance" (
  base: List<List<Word>>,
  copies: List<List<Word>>,
) {
  passages = base.filter(words => not words.is_empty()).map(words => words.map(word => word.text))
  texts = copies.map(words => words.map(word => word.text).join(" "))
  base_text = passages.map(words => words.join(" ")).join("\n\n")
  report = report_on(base_text, texts.map(text => text[..]))
  for at, text in texts {
    expect reader.restore(passages, report, "C{at}").join(" ") == text
    expect reader.distance(report, "C{at}")
      == full_table.distance(base.flat_map(words => words), copies[at])
  }
}

test "the report is the plain version's" (seed: u32) {
  texts = samples.tradition(seed, 400, 4)
  copies = texts[1..].map(text => text[..])
  expect report_on(texts[0], copies) == plain.report(texts[0], copies)
}

test "a passage that spans sections has one heading" {
  words = List.filled_by(2100, at => if at % 700 == 699 { "{at}\n\n" } else { "{at} " }).join("")
  witness = words.replace(" 1020 ", " x ").replace(" 1030 ", " ").replace(" 2047 ", " 2047 y ")
  expect report_on(words, [witness]).ends_with("""
    3

    Passage 2
      2.321           "1020"] "x" C0
      2.331           "1030"] omitted C0

    Passage 3
      after 3.648     "2047"] added "y" C0

    """)
}

// The base ends on the edge of a section or beside it, and so may a passage.
test "entries at the edge of a section are the plain version's" (seed: u32) {
  var rng = random.new(seed)
  words = List.filled_by(section_words + [-1, 0, 1, 6][rng.below(4)], at => "{at}")
  near_edge = section_words - 5
  var base = "", copies = List.filled(3, "{words[..near_edge].join(" ")} ")
  for at, word in words {
    base.add(if at >= near_edge and rng.chance(0.4) { "{word}\n\n" } else { "{word} " })
  }

  for edit text in copies {
    for word in words[near_edge..] {
      choices: List<Text> = ["{word} ", "{word} ", "", "x ", "{word} y "]
      text.add(choices[rng.below(choices.size)])
    }
  }

  texts = copies.map(text => text[..])
  expect report_on(base, texts) == plain.report(base, texts)
}

test "every kind of loose entry" {
  expect loose_report_on("¶ Ketil rode west ·\n\nThere he slept.", [
    "Now ketil rode \"East\" there he slept",
    "NOW, Ketil rode north. There · he",
    "Now Ketil rode ea\u{ad}st there he",
  ]) == """
    Base: base, 8 words in 2 passages
    Ignoring capitals and punctuation

    Copy  Words  Distance  Variants
    C0        7         2         2
    C1        7         3         3
    C2        6         3         3

    Before the first passage
      start           added "Now" C0 C2 = "NOW," C1

    Passage 1
      1.4             "west"] "\\"East\\"" C0 = "ea\\u\{ad}st" C2; "north." C1

    Passage 2
      2.3             "slept."] omitted C1 C2

    """
}

test "marks count toward cutting a lemma short, and in its ends" {
  expect loose_report_on("· a · b c d e f g h · i ·", [""])
    .ends_with(`"a · b" … "h · i" (11 words)] omitted C0` + "\n")
}

fn expect_plain_loose_report(seed: Int, texts: [Text]) {
  var rng = random.new(seed)
  respelled = texts.map(text => samples.respell(edit rng, text))
  copies = respelled[1..].map(text => text[..])
  expect loose_report_on(respelled[0], copies, samples.norse.file())
    == plain.report(respelled[0], copies, samples.norse)
}

test "the loose report is the plain version's" (seed: u32) {
  expect_plain_loose_report(seed, samples.tradition(seed, 200, 4))
}

test "a loose report on excerpts is the plain version's" (seed: u32) {
  (base, witness) = samples.excerpts(seed)
  expect_plain_loose_report(seed, [base, witness, witness])
}

test "a loose report on gaps near the edges is the plain version's" (seed: u32) {
  (base, witness) = samples.near_edges(seed)
  expect_plain_loose_report(seed, [base, witness, witness])
}

// Sections are of regular words, so the marks move their edges.
test "loose entries at the edge of a section are the plain version's" {
  words = List.filled_by(section_words + each(0, 3), at => " w{at} ").join("")
  changed = words.replace(" w1022 ", " x ").replace(" w1024 ", " ")
  expect_plain_loose_report(1, [words, changed, words.replace(" w1023 ", " w1023 y ")])
}

test "respelling the copies changes no distance, no place and no sharing" (seed: u32) {
  var rng = random.new(seed)
  texts = samples.tradition(seed, 2500, 4)
  base = samples.respell(edit rng, texts[0])
  respelled = texts[1..].map(text => samples.respell(edit rng, text))
  before = loose_report_on(base, texts[1..].map(text => text[..]), samples.norse.file())
  after = loose_report_on(base, respelled.map(text => text[..]), samples.norse.file())
  expect reader.sharing(before) == reader.sharing(after)
  for at in 0..respelled.size {
    expect reader.distance(before, "C{at}") == reader.distance(after, "C{at}")
  }
}

fn forms_of(words: [Text]) -> List<Text> {
  words.map(word => samples.norse.form(word)).filter(form => form != "")
}

test "the loose report reproduces every copy's regular forms, and gives their true distance" (
  base: List<List<Word>>,
  copies: List<List<Word>>,
) {
  set_time_limit(120s)
  passages = base.filter(words => not words.is_empty()).map(words => words.map(word => word.text))
  texts = copies.map(words => words.map(word => word.text).join(" "))
  base_text = passages.map(words => words.join(" ")).join("\n\n")
  report = loose_report_on(base_text, texts.map(text => text[..]), samples.norse.file())
  for at, text in texts {
    forms = forms_of(plain.parse(text).0)
    expect forms_of(reader.restore(passages, report, "C{at}")) == forms
    expect reader.distance(report, "C{at}")
      == full_table.distance(forms_of(plain.parse(base_text).0), forms)
  }
}

test quote {
  "Þórr"        => `"Þórr"`
  `say "a\b"`   => `"say \"a\\b\""`
  "\u{1b}[2J"   => `"\u{1b}[2J"`
  "Ke\u{ad}til" => `"Ke\u{ad}til"`
  "ho\u{308}ll" => "\"ho\u{308}ll\""
}

test label {
  "Möðruvallabók" => "Möðruvallabók"
  "AM 132"        => `"AM 132"`
  "a;"            => `"a;"`
}
