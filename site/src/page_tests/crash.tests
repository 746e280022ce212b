// A test can't kill the browser. But only the area :unsent is sure to outlast that, so these open
// the page in another browser that has nothing else.
import test_tabs { BrowserTab, open_blank_tab, open_tab }
import ./helpers { open_file, saved_file }

with test_tabs

fn after_a_crash(tab: BrowserTab) -> BrowserTab {
  restarted = open_tab("/", browser: "restarted")
  for key in tab.stored_keys(:unsent) { restarted.store(:unsent, key, tab.stored(:unsent, key)) }
  restarted.reload()
  restarted
}

test "a lock outlasts a crash" {
  tab = open_tab("/")
  tab.click("Lock problem 9")
  expect after_a_crash(tab).attribute("Lock problem 9", "aria-pressed") == "true"
}

test "a worksheet that an earlier build saved still opens, and gives way to any change" {
  tab = open_blank_tab()
  tab.store(
    :local,
    "worksheet",
    `{"worksheet":{"blocks":[],"sheets":[{"entries":[]}]},"title":"Old"}`,
  )
  tab.visit("/")
  expect tab.value("Title") == "Old"
  tab.type("Title", "New")
  tab.click("Undo")
  expect after_a_crash(tab).value("Title") == "Old"
  tab.click("Redo")
  tab.reload()
  expect tab.value("Title") == "New"
}

test "even the sample can take the place of what an earlier build saved" {
  tab = open_tab("/")
  sample = saved_file(tab)
  tab.store(:local, "worksheet", sample.replace("Arithmetic practice", "Old"))
  expect tab.value("Title") == "Old"
  open_file(tab, sample)
  tab.reload()
  expect tab.value("Title") == "Arithmetic practice"
}
