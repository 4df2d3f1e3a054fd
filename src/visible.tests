import ./drawn_csv { dashes, pluses }

test "of all characters, just the dashes are read as - and just the plus signs as +" {
  set_time_limit(120s)
  var read_as_dash = List<Char>(), read_as_plus = List<Char>()
  for code in 0..=0x10ffff {
    char = Char.of(u32(code)) else continue
    seen = as_seen("{char}")
    if seen == "-" { read_as_dash.push(char) }
    if seen == "+" { read_as_plus.push(char) }
  }

  expect read_as_dash == dashes.char_list().sorted()
  expect read_as_plus == pluses.char_list().sorted()
}

test "what can be seen is kept" {
  text = each("", "A/G", "Öland 2", "R r", "コシヒカリー", "m²")
  expect as_seen(text) == text
}
