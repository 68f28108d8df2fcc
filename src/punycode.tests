// The right-hand sides are from Python's codec.
test "labels are spelled as another implementation spells them" {
  for (label, encoded) in [
    ("bücher", "bcher-kva"),
    ("straße", "strae-oqa"),
    ("☃", "n3h"),
    ("a-é", "a--cja"),
    ("他们为什么不说中文", "ihqwcrb4cv8a8dqg056pqjye"),
    ("почемужеонинеговорятпорусски", "b1abfaaepdrnnbgefbadotcwatmq2g4l"),
    ("3年b組金八先生", "3b-ww4c5e180e575a65lsy2b"),
    ("📡ü📡x", "x-dha23059aba"),
  ] {
    expect encode(label) == encoded and decode(encoded) == label
  }
}

test "any label is read back as it was" (label: Text) { expect decode(encode(label)) == label }

test "what isn't Punycode is refused" {
  expect decode(each("bcher-kv", "bcher-k_a", "9".repeat(200), "99999a")) is none
}

test "no digits make it panic" (picked: List<u8>) {
  _ = decode(picked.map(at => "{Char(digits[at % base])}").join(""))
}
