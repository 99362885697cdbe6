// When two different words are near, as دولة and الدولة are. It's only ever grounds for a warning.
import unicode
import ./arabic

pub fn is_near(first: Str, second: Str) -> Bool {
  (one, other) = (arabic.bare(first), arabic.bare(second))
  one != other and outline(one) == outline(other)
}

// What's left of a word without the differences that near words may have. `word` is as
// `arabic.bare` returns it.
pub fn outline(word: Str) -> Text {
  spaced = word.char_list().map(c => if is_punctuation(c) { ' ' } else { plain_letter(c) })
  unicode.words(Text.from_chars(spaced)).map(it => without_articles(it)).join(" ")
}

fn is_punctuation(c: Char) -> Bool { unicode.category(c).label.starts_with("P") }

table plain_letter(c: Char) -> Char {
  'أ'  => 'ا'
  'إ'  => 'ا'
  'آ'  => 'ا'
  'ؤ'  => 'ء'
  'ئ'  => 'ء'
  'ة'  => 'ه'
  'ى'  => 'ي'
  else => c
}

// A word's own first letters may look like the article, as in التزام, so every one goes.
fn without_articles(word: Str) -> Text {
  var rest = word, letters = word.char_list().count(c => unicode.is_letter(c))
  while letters >= 4 {
    rest = rest.strip_prefix("ال") else break
    letters -= 2
  }

  rest
}
