// A test can't kill the browser. But only the area :unsent is sure to outlast that, so these open
// the page in another browser that has nothing else.
import test_tabs { BrowserTab, open_blank_tab, open_tab }

with test_tabs

fn after_a_crash(tab: BrowserTab) -> BrowserTab {
  restarted = open_blank_tab(browser: "restarted")
  for key in tab.stored_keys(:unsent) { restarted.store(:unsent, key, tab.stored(:unsent, key)) }
  restarted.visit("/")
  restarted
}

test "a lock outlasts a crash" {
  tab = open_tab("/")
  tab.click("Lock problem 9")
  expect after_a_crash(tab).attribute("Lock problem 9", "aria-pressed") == "true"
}
