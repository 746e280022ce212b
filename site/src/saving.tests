// What the page says while it can't save.
import test_tabs { BrowserTab, css, open_tab }
import ./helpers { open_file, problems }

with test_tabs

const unsaved = "Your changes couldn’t be saved on this device. Use “Save as a file” to keep them."

fn locks(tab: BrowserTab) -> List<Text> { tab.texts(css(".locked .problem-number")) }

test "the warning stays above the paper until a save works, and a file has the changes" {
  set_time_limit(120s)
  tab = open_tab("/")
  tab.set_storage_full(true)
  for label in ["Lock problem 2", "Lock problem 3", "Reroll all", "File", "Save as a file"] {
    tab.click(label)
    expect tab.texts(css(".notices")) == [unsaved] and tab.count(css("#notices p")) == 0
  }

  other = open_tab("/", browser: "other")
  open_file(other, tab.downloads()[0].text())
  expect locks(other) == ["2.", "3."] and problems(other) == problems(tab)

  tab.set_storage_full(false)
  expect tab.is_visible(unsaved)
  tab.click("Reroll all")
  expect not tab.is_visible(unsaved)
  tab.reload()
  expect locks(tab) == ["2.", "3."]
}
