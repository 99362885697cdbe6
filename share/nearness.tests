test "the article, punctuation and loosely written letters make near words" {
  (first, second) = each(
    ("دولة", "الدولة"),
    ("دولة", "«دولة»"),
    ("مجتمع مدني", "المجتمع المدني"),
    ("دولة-أمة", "دولة أمة"),
    ("إرادة", "اراده"),
    ("وعي", "وعى"),
    ("مسؤول", "مسئول"),
    ("التزام", "الالتزام"),
    ("ألم", "الألم"),
    ("آلة", "اله"),
    ("مسؤول", "مسءول"),
    ("حق", "الحق"),
    ("دولة أمة", "(الدَّوْلة)،ٱلأمة؟"),
  )

  expect is_near(first, second) and is_near(second, first)
}

test "nothing else does, and a word isn't near itself" {
  (first, second) = each(
    ("دولة", "دول"),
    ("دولة", "بالدولة"),
    ("دولة", "دَوْلة"),
    ("م", "الم"),
    ("م1", "الم1"),
    ("دولة", "دولة+"),
    ("دولةأمة", "دولة-أمة"),
    ("سلطة", "قوة / سلطة"),
    ("سأل", "سءل"),
    ("مسؤول", "مسوول"),
  )

  expect not is_near(first, second) and not is_near(second, first)
}

test "all of Unicode's punctuation counts as a space, and no other character does" {
  set_time_limit(2m)
  for code in 0..=0x1FFFF {
    c = Char.of(code) else continue
    category = unicode.category(c)
    if category is :unassigned or "{c}".is_blank() { continue }
    counts = category is :connector_punctuation | :dash_punctuation | :open_punctuation
      | :close_punctuation | :initial_punctuation | :final_punctuation | :other_punctuation
    expect (outline("حق{c}عام") == "حق عام") == counts
  }
}
