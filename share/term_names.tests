// Two pieces with one `reading` are ways to type the same thing.
table Piece         | text: Str  | reading: Int {
  small             | "a"        | 1
  capital           | "A"        | 1
  apostrophe        | "'"        | 2
  opening_single    | "‘"        | 2
  closing_single    | "’"        | 2
  quote             | "\""       | 3
  opening_double    | "“"        | 3
  closing_double    | "”"        | 3
  minus             | "-"        | 4
  hyphen            | "\u{2010}" | 4
  unbreaking_hyphen | "\u{2011}" | 4
  space             | " a"       | 5
  dash              | "–"        | 6
}

fn name_from(pieces: [Piece]) -> Text { "x{pieces.map(it => Text(it.text)).join("")}" }

test "two names are one term just if they read the same" (start: List<Piece>, end: List<Piece>) {
  for one in Piece.all {
    for other in Piece.all {
      expect is_same_term(name_from(start + [one] + end), name_from(start + [other] + end))
        == (one.reading == other.reading)
    }
  }
}

test "no other character is taken for an apostrophe, a quotation mark or a hyphen" {
  set_time_limit(2m)
  plain = ["'", "\"", "-"].map(it => key(it))
  var found = ""
  for code in 0..=0x1FFFF {
    c = Char.of(code) else continue
    if plain.has(key("{c}")) { found.push_char(c) }
  }

  expect found == "\"'-\u{2010}\u{2011}‘’“”"
}
