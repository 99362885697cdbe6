// Lists of a ruling's forms, for the page and the server.
import ./blanks { looks_blank }

// All of a ruling's forms, in the order that they're shown and compared.
pub fn forms_of(wording: Str, extra_forms: [Text]) -> List<Text> { [Text(wording)] + extra_forms }

// The extra forms are typed in one box, one to a line. This returns the lines that aren't blank,
// each just as it was typed. `Str.lines` would drop a byte order mark from the first.
pub fn in_lines(typed: Str) -> List<Text> {
  typed.split('\n').list().map(line => Text(line)).filter(line => not looks_blank(line))
}

expect in_lines("") == []
expect in_lines("\u{FEFF}دُوَل \n\n \u{200F}\n ولاية\n") == ["\u{FEFF}دُوَل ", " ولاية"]
