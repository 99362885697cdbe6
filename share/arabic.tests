test "vowel marks and stretching are ignored" {
  expect bare(each("علم", "عِلْم", "عَلَمٌ", "عَلَّمَ", "عـــلـم", "عِـلْـمـًـ")) == "علم"
  expect bare("هٰذا") == "هذا"
  expect bare("ٱلدَّوْلَة") == "الدولة"
}

test "the rarer vowel signs are ignored" {
  // A subscript alif, an inverted damma, a fatha with two dots, a sukun below and an open tanwin.
  mark = each('\u{0656}', '\u{0657}', '\u{065E}', '\u{08D0}', '\u{08F0}')
  expect bare("عل{mark}م") == "علم"
}

test "Quranic annotation signs are ignored" {
  // A small high tah, ar-rub', ishmam and a small low sakta, which sit on a letter.
  mark = each('\u{0615}', '\u{08D4}', '\u{0899}', '\u{10EFD}')
  expect bare("عل{mark}م") == "علم"
  expect bare("ذَٰلِكَ ٱلۡكِتَٰبُ لَا رَيۡبَۛ فِيهِۛ") == "ذلك الكتب لا ريب فيه"
}

test "so are the Quranic signs that take up room of their own" {
  // The two ends of a verse, the rub' el hizb, the place of a sajda, and three small letters.
  sign = each('\u{06DD}', '\u{08E2}', '\u{06DE}', '\u{06E9}', '\u{06E5}', '\u{06E6}', '\u{08C9}')
  expect bare("عل{sign}م {sign}") == "علم"
}

// The next tests take their cases from Unicode's tables, so they don't share a gap in ours.
fn chars_where(is_wanted: fn(Char) -> Bool) -> List<Char> {
  var found = List<Char>()
  for code in 0..=0x10FFFF {
    if Char.of(code) is some(c) and is_wanted(c) { found.push(c) }
  }

  expect not found.is_empty()
  found
}

test "every invisible character is ignored, and every mark of the Arabic script but a hamza" {
  wavy_hamza = '\u{065F}'
  ignorable = chars_where(c => {
    unicode.is_default_ignorable(c)
      or (unicode.mark_category(c) is not none and unicode.script(c) is :arabic and c != wavy_hamza)
  })

  expect ignorable.filter(c => bare("{c}عل{c}م {c}") != "علم").map(c => Int(c).hex(4)) == []
}

// This goes by block, since Unicode files the commonest marks under no script.
test "a mark only counts if it's a hamza, or makes its letter into another" {
  marks = chars_where(c => {
    c is '\u{0600}'..='\u{06FF}' | '\u{0870}'..='\u{08FF}' | '\u{10EC0}'..='\u{10EFF}'
      and unicode.mark_category(c) is not none
  })

  for letter in "ءآأؤإئابةتثجحخدذرزسشصضطظعغفقكلمنهوىي".chars {
    counted = marks.filter(mark => not is_same_word("ع{letter}{mark}م", "ع{letter}م"))
    spelling = marks.filter(mark => {
      mark is '\u{0654}' | '\u{0655}' | '\u{065F}'
        or unicode.nfc("{letter}{mark}").char_count() == 1
    })

    expect counted.map(c => Int(c).hex(4)) == spelling.map(c => Int(c).hex(4))
  }
}

test "no letter of the Arabic script is ignored" {
  // Unicode files the standalone shapes of marks under letters too.
  letters = chars_where(c => {
    unicode.category(c) is :other_letter
      and unicode.script(c) is :arabic
      and unicode.nfkd("{c}").char_list()[0] is not ' ' | '\u{0640}' | '\u{FE73}'
  })

  expect letters.filter(c => is_same_word("عل{c}م", "علم")).map(c => Int(c).hex(4)) == []
}

test "what comes along with pasted text is ignored" {
  expect bare("\u{200F} مجتمع\u{00A0} مدني\u{202C}") == "مجتمع مدني"
  expect bare("\u{FECB}\u{FE76}\u{FEE0}\u{FEE2}") == "علم"
  expect bare("س\u{FEFC}م") == "سلام"
  expect bare("مل\u{06A9}\u{06CC}ة") == "ملكية"
}

test "a hamza is the same whether it's typed with its letter or after it" {
  expect bare(each("ا\u{0654}مة", "اُ\u{0654}مّة", "ا\u{0654}\u{064F}مة")) == "أمة"
  expect bare("ا\u{0653}لة") == "آلة"
  expect bare("سو\u{0653}\u{0654}ال") == "سؤال"
}

test "a hamza joins a Persian keyboard's ya, and a letter that a PDF has stretched" {
  expect bare(each("ب\u{06CC}\u{0654}ر", "ب\u{FBFF}\u{0654}ر")) == "بئر"
  expect bare("ا\u{FCF2}\u{0654}مة") == "أمة"
}

test "a difference in the letters makes another word" {
  (first, second) = each(
    ("أمة", "امة"),
    ("أمام", "إمام"),
    ("ا\u{065F}مام", "امام"),
    ("مآل", "مال"),
    ("دولة", "دوله"),
    ("على", "علي"),
    ("دولة", "الدولة"),
    ("علم", "عالم"),
    ("علم", "عمل"),
    ("كل ما", "كلما"),
  )

  expect not is_same_word(first, second)
}

type Letter = Int where 0 <= it < 36
type Mark = Int where 0 <= it < 10

test "a word's letters are all that's left of it" (typed: List<(Letter, List<Mark>)>) {
  letters = "ءآأؤإئابةتثجحخدذرزسشصضطظعغفقكلمنهوىي".char_list()
  marks = "\u{64B}\u{64C}\u{64D}\u{64E}\u{64F}\u{650}\u{651}\u{652}\u{670}\u{640}".char_list()
  var spelling = ""
  for (letter, added) in typed {
    spelling.push_char(letters[letter])
    for mark in added { spelling.push_char(marks[mark]) }
  }

  expect bare(spelling) == Text.from_chars(typed.map(it => letters[it.0]))
}

test "marks alone aren't Arabic wording" {
  expect has_letter(each("دولة", "حمض DNA", "\u{FECB}"))
  expect not has_letter(each("", "state", "ـــ", "\u{064E}\u{0651}", "؟"))
}

test "a remark runs the way that most of its words do" {
  expect not is_mostly_arabic(each("", "ولاية is for a province."))
  expect is_mostly_arabic("State هنا بمعنى الدولة")
}
