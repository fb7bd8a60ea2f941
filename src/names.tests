fn invisible_characters() -> List<Char> {
  var all = List<Char>()
  for code in 0..0x11_0000 {
    if Char.of(u32(code)) is some(c) and unicode.is_default_ignorable(c) { all.push(c) }
  }

  all
}

test "no invisible character counts, wherever it is in a name" {
  // The last two have letters that are written in parts, which a character could keep apart.
  name = each("", "  ", " Le Taxi\u{a0} ", "Cafe\u{301}", "カ\u{3099}スト")
  for mark in invisible_characters() {
    for at in 0..=name.size {
      if not name.is_boundary(at) { continue }
      pasted = "{name[..at]}{mark}{name[at..]}"
      expect plain_spelling(pasted) == plain_spelling(name)
      expect plain_spelling("{mark} {mark} {pasted} {mark} {mark}") == plain_spelling(name)
    }
  }
}

test "an invisible character neither stands for a space inside a name, nor hides one" {
  for mark in invisible_characters() {
    expect plain_spelling("Le{mark}Taxi") != plain_spelling("Le Taxi")
    expect plain_spelling("Le{mark} {mark}Taxi") != plain_spelling("LeTaxi")
  }
}

test "every way to write the Armenian ev matches, wherever it is in a name" {
  first = each("Ե", "ե")
  ev: Text = each("և", "{first}Վ", "{first}վ", "{first}Ւ", "{first}ւ", "{first}\u{200c}ւ")
  (before, after) = (each("", "Եր", "և"), each("", "ան", "ԵՒ"))
  expect plain_spelling("{before}{ev}{after}") == plain_spelling("{before}և{after}")
}

test "the Armenian letters վ and ւ are still told apart, unless they follow ե" {
  before = each("", "ո", "Ա", "է", "ե ")
  expect plain_spelling("{before}վ") != plain_spelling("{before}ւ")
}
