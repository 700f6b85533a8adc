// Replaces some spellings wherever they are in a word. They're kept in a trie, so the time that
// takes doesn't grow with their number.

// A node stands for the start of some spelling, and node 0 for the empty text.
pub type Replacer {
  children: Map<(Int, u8), Int> = Map(),
  replacements: List<Text?> = [none],  // for each node that's a whole spelling
}

pub fn Replacer.new() -> Replacer { Replacer {} }

pub fn Replacer.add(edit self, spelling: Str, replacement: Str) {
  require not spelling.is_empty()

  var node = 0
  for byte in spelling.bytes {
    node = @children.get_or_insert((node, byte), @replacements.size)
    if node == @replacements.size { @replacements.push(none) }
  }

  @replacements[node] = replacement
}

// Goes through the word once. At each point it replaces the longest spelling, and goes on after it.
pub fn Replacer.apply(self, word: Str) -> Text {
  var out = List<u8>(), at = 0
  while at < word.size {
    if @longest_at(word.bytes[at..]) is some((size, replacement)) {
      out.extend(replacement)
      at += size
    } else {
      out.push(word[at])
      at += 1
    }
  }

  out.into_text() else panic("a spelling only matches whole characters")
}

// The size of the longest spelling that these bytes start with, and its replacement.
fn Replacer.longest_at(self, rest: [u8]) -> (Int, Str)? {
  from self

  var node = 0, longest: (Int, Str)? = none
  for at, byte in rest {
    node = @children.get((node, byte)) else break
    if @replacements[node] is some(replacement) { longest = (at + 1, replacement) }
  }

  longest
}
