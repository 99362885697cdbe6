import ./term_names

test "a name looks blank if nothing is left of it to tell terms apart by" {
  set_time_limit(2m)
  for code in 0..=0xE0FFF {
    c = Char.of(code) else continue
    if term_names.key("{c}").is_empty() {
      expect looks_blank("{c} \u{200F}{c}") and not looks_blank("{c}a{c}")
    }
  }
}
