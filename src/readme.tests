// The example in README.md, step by step.
import test_tabs { BrowserTab, css, open_tab }
import server/scenarios { becomes_true }
import ./helpers { ask_by_form, join_by_form, sign_in_by_form }
import ./main { play }

test "the README's example goes as it says" with scenarios, test_tabs {
  play(() => {
    (desk, bo) = (open_tab("/"), open_tab("/", browser: "private"))
    sign_in_by_form(desk, "engineer@example.com")
    desk.click("Load sample customers")
    join_by_form(bo, "bo@example.com", "Bo", mailed_to: "bo@example.com")

    bo.type("Address block", "198.18.20.0/24")
    expect bo.texts(css(".spelled-out dd")) == ["198.18.20.0", "198.18.20.255"]
    ask_by_form(bo, "198.18.20.0/24")
    expect_last_card(
      desk,
      "Would take over 256 addresses from Harbor Light Hospital (network@hospital.example).",
    )
    expect desk.is_disabled("Approve 198.18.20.0/24 for Bo (bo@example.com)")
    desk.click("Decline 198.18.20.0/24 for Bo (bo@example.com)")
    desk.type("Note to the customer", "Did you mean 198.19.20.0/24?")
    desk.click("Decline")
    expect becomes_true(15s, () => bo.screen().contains("Did you mean 198.19.20.0/24?"))
    expect not bo.screen().contains("Hospital")

    ask_by_form(bo, "198.19.20.0/24")
    expect_last_card(desk, "Would take over nobody else's addresses.")
    desk.click("Approve 198.19.20.0/24 for Bo (bo@example.com)")
    desk.click(css("dialog button", text: "Approve"))
    expect becomes_true(15s, () => bo.texts(css(".request .badge")) == ["Approved", "Declined"])
  })
}

fn expect_last_card(desk: BrowserTab, headline: Str) {
  expect becomes_true(15s, () => desk.texts(css(".verdict strong")).last() == headline)
}
