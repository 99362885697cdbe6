test "vowel marks and stretching are ignored" {
  expect bare(each("علم", "عِلْم", "عَلَمٌ", "عَلَّمَ", "عـــلـم", "عِـلْـمـًـ")) == "علم"
  expect bare("هٰذا") == "هذا"
  expect bare("ٱلدَّوْلَة") == "الدولة"
}

test "what comes along with pasted text is ignored" {
  expect bare("\u{200F} مجتمع\u{00A0} مدني\u{202C}") == "مجتمع مدني"
  expect bare("\u{FECB}\u{FE76}\u{FEE0}\u{FEE2}") == "علم"
  expect bare("س\u{FEFC}م") == "سلام"
  expect bare("مل\u{06A9}\u{06CC}ة") == "ملكية"
}

test "a hamza is the same whether it's typed with its letter or after it" {
  expect bare(each("ا\u{0654}مة", "اُ\u{0654}مّة", "ا\u{0654}\u{064F}مة")) == "أمة"
  expect bare("ا\u{0653}لة") == "آلة"
}

test "a difference in the letters makes another word" {
  (first, second) = each(
    ("أمة", "امة"),
    ("أمام", "إمام"),
    ("مآل", "مال"),
    ("دولة", "دوله"),
    ("على", "علي"),
    ("دولة", "الدولة"),
    ("علم", "عالم"),
    ("علم", "عمل"),
    ("كل ما", "كلما"),
  )

  expect not is_same_word(first, second)
}

type Letter = Int where 0 <= it < 36
type Mark = Int where 0 <= it < 10

test "a word's letters are all that's left of it" (typed: List<(Letter, List<Mark>)>) {
  letters = "ءآأؤإئابةتثجحخدذرزسشصضطظعغفقكلمنهوىي".char_list()
  marks = "\u{64B}\u{64C}\u{64D}\u{64E}\u{64F}\u{650}\u{651}\u{652}\u{670}\u{640}".char_list()
  var spelling = ""
  for (letter, added) in typed {
    spelling.push_char(letters[letter])
    for mark in added { spelling.push_char(marks[mark]) }
  }

  expect bare(spelling) == Text.from_chars(typed.map(it => letters[it.0]))
}

test "marks alone aren't Arabic wording" {
  expect has_letter(each("دولة", "حمض DNA", "\u{FECB}"))
  expect not has_letter(each("", "state", "ـــ", "\u{064E}\u{0651}", "؟"))
}

test "a remark runs the way that most of its words do" {
  expect not is_mostly_arabic(each("", "ولاية is for a province."))
  expect is_mostly_arabic("State هنا بمعنى الدولة")
}
