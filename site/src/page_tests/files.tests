// Saving a file, opening one, and starting a new worksheet.
import test_tabs { BrowserTab, css, open_tab }
import ./helpers { both_versions, open_file, problems, saved_file, start_new_worksheet }

with test_tabs

test "a saved file brings back its problems and its locks" {
  tab = open_tab("/")
  tab.click("Reroll all")
  tab.click("Lock problem 9")
  before = problems(tab)
  file = saved_file(tab)
  expect tab.downloads()[0].name == "Arithmetic practice.json"
  start_new_worksheet(tab)
  tab.click("Discard")
  expect problems(tab).is_empty() and tab.is_disabled("Print")
  expect tab.is_visible("Add a block, and its problems will appear here.")

  open_file(tab, file)
  expect problems(tab) == before and tab.attribute("Lock problem 9", "aria-pressed") == "true"
  tab.click("Undo")
  expect problems(tab).is_empty()
}

test "a file is named after the title, without the spaces at its ends" {
  (title, name) = each((" Week 4 ", "Week 4.json"), ("   ", "Worksheet.json"))
  tab = open_tab("/")
  tab.type("Title", title)
  _ = saved_file(tab)
  expect tab.downloads().map(it => it.name) == [name]
}

fn expect_page_settings(tab: BrowserTab, title: Str, squares: Str, shows_grid: Bool) {
  expect tab.value("Title") == title and tab.attribute(squares, "aria-pressed") == "true"
  expect tab.is_checked("Draw the grid lines") == shows_grid
}

test "a new worksheet has the usual settings, and one Undo brings back the last one" {
  set_time_limit(120s)
  tab = open_tab("/")
  before = both_versions(tab)
  tab.type("Title", "Week 4")
  for label in ["9 mm", "Draw the grid lines", "File", "New worksheet"] { tab.click(label) }
  expect tab.is_visible("Here’s a blank worksheet. Undo brings back the last one.")
  expect problems(tab).is_empty() and tab.texts(css("[role=tab]")) == ["A"]
  expect_page_settings(tab, "Arithmetic practice", "6 mm", true)

  tab.click("Undo")
  expect_page_settings(tab, "Week 4", "9 mm", false)
  expect tab.texts(css("[role=tab]")) == ["A", "B"]
  expect both_versions(tab) == before and before.all(it => it.size == 22)
}
