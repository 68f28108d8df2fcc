import unicode

test "a name loses each of Unicode's direction controls, and nothing else" {
  ranges = unicode.property_ranges("Bidi_Control") else panic("Unicode has this property")
  for code in 0..0x3000 {
    char = Char.of(code) else panic("the surrogates come later")
    is_control = ranges.chunks(2).any(range => range[0] <= code <= range[1])
    expect shown_name("é{char}ש") == if is_control { "éש" } else { "é{char}ש" }
  }
}
