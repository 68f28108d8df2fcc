import ../../share/blocks { block }

fn meant(typed: Str, own: [Str]) -> List<Text> {
  likely_meant(block(typed), own.map(text => block(text))).map(near => near.text())
}

expect meant("198.18.22.0/23", ["198.18.32.0/20"]) == ["198.18.32.0/23", "198.18.42.0/23"]
expect meant("203.0.118.64/26", ["192.0.2.0/24", "203.0.113.0/24"]) == ["203.0.113.64/26"]

test "nothing is suggested for a subdivision, the next block along, or two wrong digits" {
  expect meant("198.18.34.0/23", ["198.18.32.0/20"]).is_empty()
  expect meant("198.18.5.0/24", ["198.18.4.0/24"]).is_empty()
  expect meant("198.19.22.0/23", ["198.18.32.0/20"]).is_empty()
  expect meant("198.18.22.0/23", []).is_empty()
}
