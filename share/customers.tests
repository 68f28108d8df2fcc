import unicode

test "a name loses each of Unicode's direction controls, and has a space for each paragraph break" {
  ranges = unicode.property_ranges("Bidi_Control") else panic("Unicode has this property")
  for code in 0..0x3000 {
    char = Char.of(code) else panic("the surrogates come later")
    is_control = ranges.chunks(2).any(range => range[0] <= code <= range[1])
    is_break = code is 0xa | 0xd | 0x1c | 0x1d | 0x1e | 0x85 | 0x2029
    expect shown_name("é{char}ש")
      == if is_control { "éש" } else if is_break { "é ש" } else { "é{char}ש" }
  }
}

expect isolated("José Müller") == "José Müller"
expect isolated("Acme\u{5f3}") == "\u{2068}Acme\u{5f3}\u{2069}"

expect shown_email("NOC+1@Acme.example") == "NOC+1@Acme.example"
expect shown_email("~\u{80}@b\u{fc}cher.example") == "~[U+0080]@b[U+00FC]cher.example"
expect shown_email("\u{1d41a}@u\u{308}.\u{ff45}x") == "[U+1D41A]@u[U+0308].[U+FF45]x"
