import server/members
import server/saved_state
import ./state { database }

test "an address has the forms that the top of email_addresses.stet lists" {
  (email, tx) = (read_email(" Noc@Bücher.example "), saved_state.fake_tx("eve", Moment.epoch(), 0))
  expect email == "Noc@Bücher.example"
  expect account_address(tx.members, email) == "Noc@xn--bcher-kva.example"
  expect mailbox_key(email) == "noc@xn--bcher-kva.example"
  expect searchable(email) == "noc@bücher.example"
  expect shown_email(email) == "Noc@B[U+00FC]cher.example"
}

// Whether the keys and the library agree on these two being one address, before the @.
fn agrees(one: Str, other: Str) -> Bool {
  (joined, typed): (Text, Text) = ("{one}@example.com", "{other}@example.com")
  if not can_join_with(joined) or not can_join_with(typed) { return true }

  var tx = saved_state.fake_tx("eve", Moment.epoch(), 0)
  _ = members.add_account(edit tx, joined, members.no_password(), database)
  (tx.members.any_by_name(typed) is not none) == (sign_in_key(joined) == sign_in_key(typed))
}

expect sign_in_key("Noc@BÜCHER.example") == sign_in_key("noc@bu\u{308}cher.example")
expect sign_in_key("noc@acm\u{435}.example") != sign_in_key("noc@acme.example")
expect sign_in_key("\u{17f}ales@acme.example") != sign_in_key("sales@acme.example")

test "every character is matched with its other forms just as it is at sign-in" {
  set_time_limit(2m)
  for code in 128..0x30000 {
    char = Char.of(u32(code)) else continue
    one: Text = "{char}"
    for other in [
      unicode.fold_full(one),
      unicode.lower(one),
      unicode.upper(one),
      unicode.nfd(one),
    ] {
      if other != one { expect agrees(one, other) and agrees("{one}é", "{other}É") }
    }
  }
}

test "so is every pair of the characters that are hardest to match" {
  hard: List<Text> = [
    "s", "S", "\u{17f}", "\u{212a}", "é", "\u{301}", "\u{307}", "\u{323}", "\u{30c}", "J", "İ", "ı",
    "I", "ß", "\u{1e9e}", "α", "Α", "\u{345}", "\u{342}", "ς", "\u{1fbe}", "\u{1e9b}", "\u{212b}",
  ]

  for one in hard.flat_map(first => hard.map(second => first + second)) {
    for changed in [one, unicode.upper(one), unicode.lower(one), unicode.fold_simple(one)] {
      expect [changed, unicode.nfc(changed), unicode.nfd(changed)].all(other => agrees(one, other))
    }
  }
}

fn as_mailed(email: Str) -> Text? {
  Text((try smtp.Address.parse_international(email)).with_ascii_domain().as_str())
}

test "a domain is spelled as the mail library spells it, whichever character it has" {
  set_time_limit(2m)
  for code in 128..0x30000 {
    char = Char.of(u32(code)) else continue
    email: Text = "noc@a{char}.example"
    if not can_join_with(email) { continue }

    in_ascii = with_ascii_domain(email)
    if as_mailed(email) is some(mailed) and mailed.is_ascii() { expect in_ascii == mailed }
    expect mailbox_key(in_ascii) == mailbox_key(email)
    expect mailbox_key(respelled(in_ascii, label => unicode_label(label))) == mailbox_key(email)
  }
}

// The mail library leaves these two as they are.
expect mailbox_key("noc@\u{2603}.example") == "noc@xn--n3h.example"
expect mailbox_key("José@Bücher.example") == "josé@xn--bcher-kva.example"

test "what only resembles a spelling of a domain is another mailbox" {
  (one, other) = each(
    ("noc@\u{ff41}cme.example", "noc@acme.example"),
    ("noc@\u{17f}ales.example", "noc@sales.example"),
    ("noc@xn--{punycode.encode("bÜcher")}.example", "noc@bücher.example"),
    ("xn--jos-dma@example.com", "josé@example.com"),
  )
  expect mailbox_key(one) != mailbox_key(other)
}
