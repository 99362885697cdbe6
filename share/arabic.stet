// When two spellings are the same Arabic word. Everything here reads a spelling and returns
// something new, so comparing can't alter what's stored.
import unicode

pub fn is_same_word(first: Str, second: Str) -> Bool { bare(first) == bare(second) }

// Returns just the letters of `spelling`, with one space between its words.
pub fn bare(spelling: Str) -> Text {
  // The marks go first, since NFKD turns a mark's standalone shape into a space.
  normalized(without_marks(spelling.char_list()))
}

fn without_marks(chars: [Char]) -> List<Char> {
  chars.filter(c => not is_mark(c) and not unicode.is_default_ignorable(c))
}

// Text from a PDF often has a code for each shape of a letter, which NFKD undoes. Some of those
// shapes have a mark inside them. A hamza is joined to its letter last, once that's the usual one.
fn normalized(chars: [Char]) -> Text {
  letters = without_marks(unicode.nfkd(Text.from_chars(chars)).char_list())
  joined = unicode.nfc(Text.from_chars(letters.map(usual_letter)))

  // A madda that hasn't joined an alif is the Quran's sign for a long vowel. It may have kept a
  // hamza from its letter.
  unicode.words(unicode.nfc(joined.replace("\u{0653}", ""))).join(" ")
}

// The madda and the hamzas, U+0653 to U+0655 and U+065F, aren't here, because they can be part of
// the spelling.
table is_mark(c: Char) -> Bool {
  '\u{064B}'..='\u{0652}'   => true  // tanwin, fatha, damma, kasra, shadda and sukun
  '\u{0670}'                => true  // the dagger alif
  '\u{0640}'                => true  // the tatweel, which stretches a letter
  '\u{0656}'..='\u{065E}' or '\u{08E3}'..='\u{08FF}' => true  // rarer vowel signs
  '\u{0610}'..='\u{061A}' or '\u{06D6}'..='\u{06ED}' => true  // Quranic annotation
  '\u{0897}'..='\u{089F}' or '\u{08C9}'..='\u{08E2}' => true  // more of both
  '\u{10EFA}'..='\u{10EFF}' => true  // and the newest
  '\u{FE70}'..='\u{FE7F}' or '\u{FC5E}'..='\u{FC63}' => true  // standalone shapes of marks
  else                      => false
}

table usual_letter(c: Char) -> Char {
  '\u{0671}' => '\u{0627}'  // An alif's wasla is only written in vowelled text.
  '\u{06A9}' => '\u{0643}'  // A Persian keyboard's kaf looks the same inside a word.
  '\u{06CC}' => '\u{064A}'  // So does its ya.
  else       => c
}

pub fn has_letter(text: Str) -> Bool {
  text.char_list().any(c => {
    c is '\u{0621}'..='\u{064A}' | '\u{FB50}'..='\u{FD3D}' | '\u{FDF0}'..='\u{FDFB}'
        | '\u{FE80}'..='\u{FEFC}'
      and not is_mark(c)
  })
}

// A remark in English often begins with an Arabic word, so its first letter can't say which way it
// runs.
pub fn is_mostly_arabic(text: Str) -> Bool {
  words = text.words().list()
  words.count(word => has_letter(word)) * 2 > words.size
}

// A spelling without its vowel marks, Quranic signs and stretching. This lists them apart from
// `is_mark`, so that a range that's lost from there fails the proof below.
pub spec fn unmarked(chars: [Char]) -> [Char] {
  chars.filter(c => {
    c is not '\u{0610}'..='\u{061A}' | '\u{0640}' | '\u{064B}'..='\u{0652}'
      | '\u{0656}'..='\u{065E}' | '\u{0670}' | '\u{06D6}'..='\u{06ED}' | '\u{0897}'..='\u{089F}'
      | '\u{08C9}'..='\u{08FF}' | '\u{10EFA}'..='\u{10EFF}'
  })
}

// Marks never make a spelling another word, however many it has and wherever they are.
pub proof fn only_the_letters_count(first: Str, second: Str) {
  claim if unmarked(first.char_list()) == unmarked(second.char_list()) {
    is_same_word(first, second)
  }

  unmarking_first_changes_nothing(first.char_list())
  unmarking_first_changes_nothing(second.char_list())
}

proof fn unmarking_first_changes_nothing(chars: [Char]) {
  claim unmarked(chars).filter(c => not is_mark(c) and not unicode.is_default_ignorable(c))
    == chars.filter(c => not is_mark(c) and not unicode.is_default_ignorable(c))

  if chars.size > 0 { unmarking_first_changes_nothing(chars[1..]) }
}
