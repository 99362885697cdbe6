// Text that shows nothing. `is_blank` misses most invisible marks, such as those for direction.
import unicode

pub fn looks_blank(text: Str) -> Bool {
  Text.from_chars(text.char_list().filter(c => not unicode.is_default_ignorable(c))).is_blank()
}
