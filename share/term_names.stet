// When two names are the same term. The page and the server both go by this.
import unicode

// "Civil  Society" and "civil society" are one term. So is a copy of either from a right-to-left
// document, which may bring an invisible direction mark along.
pub fn key(name: Str) -> Text {
  visible = Text.from_chars(name.char_list().filter(c => not unicode.is_default_ignorable(c)))
  unicode.name_key(unicode.words(visible).join(" "))
}

pub fn is_same_term(first: Str, second: Str) -> Bool { key(first) == key(second) }
