import test_tabs { css }
import server/scenarios
import ./desk
import ./helpers { asked, granted, invited, joined, signed_in }
import ./main { play }
import ./people
import ./state { is_sample }

with scenarios

test "the engineer loads the samples from an empty desk, and removes them again" with test_tabs {
  play(() => {
    desk = signed_in("engineer").open_tab("/desk")
    desk.click("Load sample customers")
    expect desk.texts(css(".totals dd")) == ["6", "3", "8", "7,328"]
    expect desk.texts(css(".verdict strong")) == [
      "Would take over 512 addresses from Harbor Light Hospital (network@hospital.example).",
      "Would take over nobody else's addresses.",
      "Overlaps 64 addresses held by Tidewater Radio (network@radio.example) and 32 addresses held by Okafor & Daughters (network@okafor.example).",
      "Would take over nobody else's addresses.",
      "Would take over nobody else's addresses.",
      "Would take over 512 addresses from Copperline Hosting (network@copperline.example).",
    ]
    expect desk.texts(css(".typo")) == [
      "A typo? With one digit changed it would be in their own addresses, as 198.18.32.0/23 or 198.18.42.0/23.",
    ]

    desk.click("Remove the samples")
    expect desk.texts(css(".totals dd")) == ["0", "0", "0", "0"]
  })
}

test "loading the samples twice and removing them leaves real requests as they were" {
  play(() => {
    (engineer, ann) = (signed_in("engineer"), joined("ann"))
    _ = (granted(engineer, ann, "198.19.0.0/24"), asked(engineer, ann, "198.18.16.0/24"))
    before = engineer.send(Server.desk.overview())
    for _ in 0..2 { engineer.send(Server.samples.load()) }
    expect engineer.send(Server.desk.overview()).waiting.size == 7
    expect ann.send(Server.samples.remove()) fails e and e.kind is :forbidden
    engineer.send(Server.samples.remove())
    expect engineer.send(Server.desk.overview()) == before
    expect ann.send(Server.samples.load()) fails e and e.kind is :forbidden
  })
}

test "no sample is loaded if one would overlap a real customer's block" {
  play(() => {
    engineer = signed_in("engineer")
    _ = granted(engineer, joined("ann"), "203.0.113.130/32")
    before = engineer.send(Server.desk.overview())
    expect engineer.send(Server.samples.load()) fails e and e.message.contains("203.0.113.128/26")
    expect engineer.send(Server.desk.overview()) == before
  })
}

// An account with such an id wouldn't be mailed its decisions.
test "no account is taken for a sample customer, however it was made" {
  play(() => {
    _ = (joined("sample-radio"), invited("sample-library"))
    accounts = signed_in("engineer").send(Server.people.list())
    expect accounts.size == 3 and not accounts.any(person => is_sample(person.id))
  })
}
