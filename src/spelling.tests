fn loose_form(word: Str) -> Text { Spelling().regular_form(word) }

test loose_form {
  "KE\u{ad}TIL"     => "ketil"
  "\"Straße,\""     => "strasse"
  "HO\u{308}LL."    => "h\u{f6}ll"
  "«ho-me_»"        => "home"
  "ΟΔΟΣ"            => "οδοσ"
  "$1+½"            => "$1+½"
  "o\u{34f}\u{308}" => "\u{f6}"
  "o-\u{308}"       => "o\u{308}"
  // Folding makes a letter of this iota, so the accent has to be put before it first.
  "\u{1fb3}\u{301}" => "\u{3ac}\u{3b9}"
}

test "a mark has no form" {
  expect loose_form(each("·", "¶", "*", "—", "...", "&", "⁊", "\u{200b}", "\u{3164}.")) == ""
}

// A regular text is collated as a file would be, so a form has to stay one word in it.
test "no character's form has white space or a byte-order mark" {
  for code in 0..0x11_0000 {
    c = Char.of(u32(code)) else continue
    if c.is_space() or unicode.category(c) is :unassigned | :private_use { continue }

    expect loose_form("{c}").char_list().all(part => not part.is_space() and part != '\u{feff}')
  }
}
