import ./impact { entry }

// Ann has subdivided her block twice over, and Bo has split all of his in half.
fn said(name: Str, text: Str) -> Text {
  approved = [
    entry("Ann", "198.18.0.0/20"),
    entry("Ann", "198.18.4.0/23"),
    entry("Ann", "198.18.4.0/24"),
    entry("Bo", "198.18.16.0/24"),
    entry("Bo", "198.18.16.0/25"),
    entry("Bo", "198.18.16.128/25"),
    entry("Cy", "198.18.32.0/26"),
    entry("Di", "198.18.64.0/30"),
    entry("Ed", "198.18.65.0/32"),
  ]

  verdict = verdict_on(entry(name, text), approved)
  "{verdict.headline} {verdict.detail}"
}

test "a request inside someone's block takes all that they haven't subdivided" {
  expect said("Cy", "198.18.5.7/32")
    == "Would take over 1 address from Ann (Ann@example.com). It's more specific than their 198.18.4.0/23, so it would win."
  expect said("Cy", "198.18.0.0/21")
    == "Would take over 1,536 addresses from Ann (Ann@example.com). It's more specific than their 198.18.0.0/20, so it would win. Their more specific routes would keep the other 512."
}

test "a request for someone's very block competes with it" {
  expect said("Ann", "198.18.32.0/26")
    == "Would take over up to 64 addresses from Cy (Cy@example.com). They have this very block, so the two routes would compete."
}

test "a request around other customers' blocks says how much of each it overlaps" {
  expect said("Cy", "198.18.16.0/24")
    .starts_with("Overlaps 256 addresses held by Bo (Bo@example.com). Their more specific")
  expect said("Cy", "198.18.0.0/18").starts_with(
    "Overlaps 4,096 addresses held by Ann (Ann@example.com) and 256 addresses held by Bo (Bo@example.com). "
  )
  expect said("Di", "0.0.0.0/0").starts_with(
    "Overlaps 4,096 addresses held by Ann (Ann@example.com), 256 addresses held by Bo (Bo@example.com), 64 addresses held by Cy (Cy@example.com) and 1 address held by Ed (Ed@example.com). "
  )
  expect said("Flo", "0.0.0.0/0").starts_with(
    "Overlaps 4,096 addresses held by Ann (Ann@example.com), 256 addresses held by Bo (Bo@example.com), 64 addresses held by Cy (Cy@example.com) and 5 addresses held by 2 other customers. "
  )
}

test "a clear request says how it lies among the customer's own blocks" {
  clear = "Would take over nobody else's addresses."
  expect said("Ann", "198.18.5.0/24") == "{clear} It subdivides their own 198.18.4.0/23."
  expect said("Bo", "198.18.16.0/23") == "{clear} It surrounds 3 of their own blocks."
  expect said("Ann", "198.18.17.0/24") == "{clear} No approved block overlaps it."
}
