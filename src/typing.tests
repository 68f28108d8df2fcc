// What someone has written stays until they send it, or say that it can go.
import test_tabs { BrowserTab, css }
import server/scenarios
import ./helpers { asked, declining, granted, joined, signed_in }
import ./main { play }

with scenarios, test_tabs

const written = "Words that took a while to find"

// Presses every button in this part of the page but those that end the form, and refuses whatever
// it's asked.
fn press_everything(tab: BrowserTab, part: Str, except: [Text]) {
  labels = tab.texts(css("{part} button")).filter(label => not except.has(label))
  expect labels.size >= 2
  for label in labels {
    tab.click(css("{part} button", text: label))
    if tab.is_visible("Keep it") { tab.click("Keep it") }
    expect tab.value(css("textarea")) == written
  }
}

test "no other button on a customer's screen loses the reason that they're writing" {
  play(() => {
    (engineer, ann) = (signed_in("engineer"), joined("ann"))
    engineer.send(declining(asked(engineer, ann, "192.0.2.0/24")))
    _ = asked(engineer, ann, "198.18.0.0/24")
    tab = ann.open_tab("/")
    tab.type("Address block", "203.0.113.64/24")
    tab.type("What's it for?", written)
    tab.click("203.0.113.64/26")
    press_everything(tab, "main", except: ["Send request"])
  })
}

test "no other button in the engineer's dialogs loses the note that she's writing" {
  play(() => {
    (engineer, ann) = (signed_in("engineer"), joined("ann"))
    _ = (granted(engineer, ann, "192.0.2.0/24"), asked(engineer, ann, "198.18.0.0/24"))
    (screen, verb) = each(("/desk", "Decline"), ("/routes", "Revoke"))
    tab = engineer.open_tab(screen)
    tab.click(css("button", text: "{verb}…"))
    tab.type("Note to the customer", written)
    press_everything(tab, "dialog", except: ["Cancel", verb])
  })
}
