// Text that has email addresses in it. A browser may end a line at any hyphen, and what's left of
// 050-1234567@noor.example would read as someone else's, so each moves to the next line whole.

pub view Sentence(text: Str) {
  <span>
    for at, piece in pieces(text) key at {
      if at % 2 == 1 { <span class="email">{piece}</span> } else { "{piece}" }
    }
  </span>
}

// Every second piece is an address, with the punctuation that touches it.
fn pieces(text: Str) -> List<Text> {
  var found = List<Text>(), between = ""
  for at, word in text.split(' ').list() {
    if at > 0 { between.add(" ") }
    if word.has('@') and word.is_ascii() {
      found.extend([replace(edit between, ""), Text(word)])
    } else {
      between.add(word)
    }
  }

  found.push(between)
  found
}

expect pieces("For Bo (b-o@example.com), by 1@x.y")
  == ["For Bo ", "(b-o@example.com),", " by ", "1@x.y", ""]
