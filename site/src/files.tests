import test_tabs { css, open_blank_tab, open_tab }
import ./helpers { problems }

with test_tabs

test "a saved file brings back its problems and its locks" {
  tab = open_tab("/")
  tab.click("Reroll all")
  tab.click("Lock problem 9")
  before = problems(tab)
  for label in ["File", "Save as a file", "File", "New worksheet"] { tab.click(label) }
  expect problems(tab).is_empty() and tab.is_disabled("Print")
  expect tab.is_visible("Add a block, and its problems will appear here.")

  saved = tab.downloads()[0]
  expect saved.name == "Arithmetic practice.json"
  tab.add_file(saved.name, "application/json", saved.body)
  tab.type("Worksheet file", saved.name)
  expect problems(tab) == before and tab.attribute("Lock problem 9", "aria-pressed") == "true"
  tab.click("Undo")
  expect problems(tab).is_empty()
}

test "a file that isn't a worksheet changes nothing" {
  tab = open_tab("/")
  tab.add_file("marks.json", "application/json", `{"title":"Marks"}`.bytes)
  tab.type("Worksheet file", "marks.json")
  expect tab.is_visible("That file isn’t a worksheet from this page, or it’s damaged.")
  expect problems(tab).size == 22 and tab.is_disabled("Undo")
}

test "the page says so if what it had saved is damaged" {
  tab = open_blank_tab()
  tab.store(:local, "worksheet", "oops")
  tab.visit("/")
  expect tab.texts(css(".alert"))
    == ["Your saved worksheet couldn’t be read, so this is the sample."]
  tab.click("Reroll all")
  expect tab.count(css(".alert")) == 0
}
