import ./plain_spelling { Rules }

fn loose_form(word: Str) -> Text { Spelling().regular_form(word) }

test loose_form {
  "KE\u{ad}TIL"     => "ketil"
  "\"Straße,\""     => "strasse"
  "HO\u{308}LL."    => "h\u{f6}ll"
  "«ho-me_»"        => "home"
  "ΟΔΟΣ"            => "οδοσ"
  "$1+½"            => "$1+½"
  "o\u{34f}\u{308}" => "\u{f6}"
  "o-\u{308}"       => "o\u{308}"
  // Folding makes a letter of this iota, so the accent has to be put before it first.
  "\u{1fb3}\u{301}" => "\u{3ac}\u{3b9}"
}

test "a mark has no form" {
  expect loose_form(each("·", "¶", "*", "—", "...", "&", "⁊", "\u{200b}", "\u{3164}.")) == ""
}

// A regular text is collated as a file would be, so a form has to stay one word in it.
test "no character's form has white space or a byte-order mark" {
  for code in 0..0x11_0000 {
    c = Char.of(u32(code)) else continue
    if c.is_space() or unicode.category(c) is :unassigned | :private_use { continue }

    expect loose_form("{c}").char_list().all(part => not part.is_space() and part != '\u{feff}')
  }
}

fn form_by(file: Str, word: Str) -> Text { parse(file).regular_form(word) }

test "letters are replaced after folding, and before punctuation is dropped" {
  expect form_by("letters TH Þ ð", "þ-Ð") == "thth"
  expect form_by("letters ok ⁊ &", "⁊,") == "ok"
  expect form_by("letters l ll", "l-l") == "ll"
  expect form_by("letters o O\u{308}", "H\u{d6}LL") == "holl"
  expect form_by("letters - x", "x") == ""
}

test "a line's first spelling matches too, and what's put in isn't replaced again" {
  expect form_by("letters th þ\nletters d t", "þthat") == "ththad"
}

test "a words line goes through the letters wherever they stand, and is only for whole words" {
  file = "words Þórr, Tor\nwords ok og\nletters th þ\nletters d t"
  expect form_by(file, each("«Dor»", "tor", "THÓRR")) == "thórr"
  expect form_by(file, "skog") == "skog"
}

test "blank lines, remarks and a byte-order mark are skipped" {
  expect form_by("\u{feff}letters\ta\u{a0}b #\n \n  #letters a c\n#", "bc#") == "ac"
}

test "a spelling may be twice on one line, or on a line of each kind" {
  expect form_by("letters k c C k\nwords c K x", "x") == "k"
}

fn fault_of(file: Str) -> (Int, Problem)? {
  _ = parse(file) catch e { return (e.line_number, e.problem) }
  none
}

test fault_of {
  ""                                     => none
  "letters"                              => (1, :wrong_shape)
  "\nwords ok"                           => (2, :wrong_shape)
  "Letters a b"                          => (1, :wrong_shape)
  "#\r\n\r\u{2028}\n\u{2029}th þ"        => (5, :wrong_shape)
  "letters a \u{ad}"                     => (1, :empty_spelling)
  "words & ok"                           => (1, :empty_spelling)
  "words ok &\nletters ok &"             => none
  "words ok x\nletters . x"              => (1, :empty_spelling)
  "letters th þ\nletters TH ð"           => (2, :repeated)
  "words a ok\nwords b oc.\nletters k c" => (2, :repeated)
  "words ok &\nletters &"                => (2, :wrong_shape)
}

// There are few, so that spellings overlap.
table Letter | text: Str {
  a          | "a"
  b          | "b"
  capital    | "A"
  accent     | "\u{301}"
  accented   | "\u{c1}"
  thorn      | "þ"
  hyphen     | "-"
  invisible  | "\u{ad}"
  inner_hash | "b#"
}

type Word = List<Letter> where 1 <= it.size <= 4
type Line = List<Word> where 2 <= it.size <= 3
type Lines = List<Line> where it.size <= 3

fn written(word: [Letter]) -> Text { word.map(letter => letter.text).join("") }

test "faults and forms are the plain version's" (letters: Lines, words: Lines, tried: List<Word>) {
  model = Rules {
    letters: letters.map(line => line.map(word => written(word))),
    words: words.map(line => line.map(word => written(word))),
  }

  expect (fault_of(model.file()) is not none) == model.is_at_fault()
  if model.is_at_fault() { return }

  rules = parse(model.file())
  spellings = (model.letters + model.words).flat_map(line => line)
  for word in spellings + [spellings.join("")] + tried.map(word => written(word)) {
    expect rules.regular_form(word) == model.form(word)
  }
}

table Opening | text: Str {
  spaced      | " # "
  joined      | "\t#"
  doubled     | "\u{a0}##\u{2028}"
}

type Kind = letters | words
type Remark = List<Word> where it.size <= 3
data Remarked { kind: Kind?, spellings: Remark, opening: Opening, remark: Remark }
type RemarkedLines = List<Remarked> where it.size <= 3

test "a remark on any line changes no fault and no form" (lines: RemarkedLines) {
  var bare = "", remarked = "", tried: List<Text> = ["#"]
  end = each("\n", "\r", "\u{2029}")
  for line in lines {
    (spellings, remark) =
      (line.spellings.map(word => written(word)), line.remark.map(word => written(word)))
    rule = "{line.kind?.name else ""} {spellings.join(" ")}"
    bare.add("{rule}{end}")
    remarked.add("{rule}{line.opening.text}{remark.join(" ")}{end}")
    tried.extend(spellings + remark)
  }

  expect fault_of(remarked) == fault_of(bare)
  if fault_of(bare) is not none { return }

  for word in tried { expect form_by(remarked, word) == form_by(bare, word) }
}
