// Reads a printed report back, as an editor would. It shares no code with the program.

type Token = bare(Text) | quoted(Text)

// Rebuilds one copy from the base's passages, each a list of words, and the report alone.
pub fn restore(passages: [List<Str>], report: Str, name: Str) -> List<Text> {
  var base = List<Text>(), starts = List<Int>()
  for passage in passages {
    starts.push(base.size)
    for word in passage { base.push(word) }
  }

  var words = List<Text>(), done = 0, heading = 0
  for line in report.lines() {
    if line.strip_prefix("Passage ") is some(digits) { heading = number(digits) }
    if not line.starts_with("  ") { continue }

    parts = tokens(line)
    (start, end) = place(parts, starts, heading)
    for spelling in readings(parts).flat_map(reading => reading) {
      if not spelling.names.has(name) { continue }

      words.extend(base[done..start])
      for word in spelling.text.words() { words.push(word) }
      done = end
    }
  }

  words + base[done..]
}

// One spelling of a reading, which is empty for an omission, and the copies that have it.
data Spelling { text: Text, names: List<Text> }

// An entry's readings, each a list of its spellings.
fn readings(parts: [Token]) -> List<List<Spelling>> {
  start = (parts.find(:bare("]")) else 0) + 1
  parts[start..].split_where(token => token == :bare(";")).map(reading => {
    reading[Int(reading[0] == :bare("added"))..]
      .split_where(token => token == :bare("="))
      .map(group => {
        text: Text = if group[0] is :quoted(words) { words } else { "" }
        Spelling { text, names: group[1..].map(token => token.text()) }
      })
  })
}

fn Token.text(self) -> Text {
  match self {
    :bare(text) | :quoted(text) => text
  }
}

// Each reading's place and the copies that share it, however they spell it.
pub fn sharing(report: Str) -> List<(Text, List<Text>)> {
  var found = List<(Text, List<Text>)>()
  for line in report.lines().filter(line => line.starts_with("  ")) {
    parts = tokens(line)
    address = parts[..1 + Int(parts[0] == :bare("after"))].map(token => token.text()).join(" ")
    for reading in readings(parts) {
      found.push((address, reading.flat_map(spelling => spelling.names).sorted()))
    }
  }

  found
}

// The distance in a copy's row of the summary.
pub fn distance(report: Str, name: Str) -> Int {
  for line in report.lines() {
    if line.words().list() is [first, _, digits, _] and first == name { return number(digits) }
  }

  panic("the copy isn't in the summary")
}

// Where an entry starts and ends in the base.
fn place(parts: [Token], starts: [Int], heading: Int) -> (Int, Int) {
  if parts[0] == :bare("start") { return (0, 0) }

  is_addition = parts[0] == :bare("after")
  :bare(range) = parts[Int(is_addition)] else panic("an entry starts with its place")
  addresses = range.split('-').map(address => address.split('.').map(digits => number(digits)))
  if addresses[0][0] != heading { panic("the entry is under the wrong passage") }

  indexes = addresses.map(address => starts[address[0] - 1] + address[1] - 1)
  (indexes[0] + Int(is_addition), indexes[indexes.size - 1] + 1)
}

fn number(digits: Str) -> Int {
  digits.replace(",", "").to_int() else panic("it isn't a number")
}

fn tokens(line: Str) -> List<Token> {
  var found = List<Token>(), rest = line.trim_start()
  while not rest.is_empty() {
    if rest[0] == '"' {
      (text, size) = unquote(rest)
      found.push(:quoted(text))
      rest = rest[size..].trim_start()
    } else {
      size = max(rest.find_in(ascii_set(" ];")) else rest.size, 1)
      found.push(:bare(rest[..size]))
      rest = rest[size..].trim_start()
    }
  }

  found
}

// Returns the text in the quotes that `rest` starts with, and how many bytes they take.
fn unquote(rest: Str) -> (Text, Int) {
  var bytes = List<u8>(), at = 1
  while rest[at] != '"' {
    if rest[at] == '\\' and rest[at + 1] == 'u' {
      end = at + rest[at..].find_or_end('}')
      code = rest[at + 3..end].parse_digits(16) else panic("an escape has hex digits")
      bytes.extend("{Char.of(u32(code)) else panic("an escape is a character")}")
      at = end + 1
    } else {
      if rest[at] == '\\' { at += 1 }
      bytes.push(rest[at])
      at += 1
    }
  }

  (bytes.into_text() else panic("the report is UTF-8"), at + 1)
}
