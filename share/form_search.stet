// Searching for Arabic among a ruling's forms. The server sends what to search in, and the page
// searches it.
import ./arabic
import ./nearness

// `words` has the forms as they're compared, one to a line, and `outlines` has what near words have
// in common.
pub data Searchable { words: Text, outlines: List<Text> }

pub fn Searchable.new(words: [Text]) -> Searchable {
  Searchable { words: words.join("\n"), outlines: words.map(it => nearness.outline(it)) }
}

// What someone has typed in a search box, as Arabic is compared.
pub type Search { letters: Text, outline: Text }

pub fn Search.new(typed: Str) -> Search {
  letters = arabic.bare(typed)
  Search { letters, outline: nearness.outline(letters) }
}

// Whether a ruling has these letters in one of its `words`, or has a form that's near as a whole.
pub fn Search.finds(self, words: Str, outlines: [Text]) -> Bool {
  not @letters.is_empty() and (words.contains(@letters) or outlines.has(@outline))
}
