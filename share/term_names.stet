// When two names are the same term. The page and the server both go by this.
import unicode

// Phones and word processors choose the shape of an apostrophe, a quotation mark or a hyphen.
pub fn key(name: Str) -> Text {
  Text.from_chars(strict_key(name).char_list().map(plain_shape))
}

table plain_shape(c: Char) -> Char {
  '‘' or '’'               => '\''
  '“' or '”'               => '"'
  '\u{2010}' or '\u{2011}' => '-'
  else                     => c
}

// "Civil  Society" and "civil society" are one term. So is a copy of either from a right-to-left
// document, which may bring an invisible direction mark along. Earlier releases went by this alone.
pub fn strict_key(name: Str) -> Text {
  visible = Text.from_chars(name.char_list().filter(c => not unicode.is_default_ignorable(c)))
  unicode.name_key(unicode.words(visible).join(" "))
}

pub fn is_same_term(first: Str, second: Str) -> Bool { key(first) == key(second) }

// An earlier release may have saved several terms that now have one key. Given their names, oldest
// first, this says which of them `typed` means: the one that it meant then, or else the oldest.
pub fn meant_by(typed: Str, namesakes: [Text]) -> Size {
  namesakes.find_where(it => strict_key(it) == strict_key(typed)) else 0
}
