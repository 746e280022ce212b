// Steps that the page tests share: opening a tab, changing the worksheet, using files, and reading
// the page back.
import test_tabs { BrowserTab, TabStorageArea, css, open_tab }
import ../worksheet/drafts { Draft }

// A tab that finds this worksheet in the browser.
pub fn open_draft(draft: Draft) -> BrowserTab {
  tab = open_tab("/")
  tab.store(:unsent, "worksheet", draft.text())
  tab
}

// A tab that starts with this text saved. It's tried where this build saves, and where earlier ones
// did.
pub fn open_with_saved(text: Str) -> BrowserTab {
  tab = open_tab("/")
  tab.store(each(TabStorageArea.unsent, TabStorageArea.local), "worksheet", text, is_heard: false)
  tab.reload()
  tab
}

pub fn open_new_worksheet(versions: Int) -> BrowserTab {
  tab = open_tab("/")
  start_new_worksheet(tab)
  for _ in 1..versions { tab.click("Add a version") }
  tab
}

pub fn open_small_differences(count: Int, versions: Int) -> BrowserTab {
  tab = open_new_worksheet(1)
  add_small_differences(tab, count)
  for _ in 1..versions { tab.click("Add a version") }
  tab
}

pub fn start_new_worksheet(tab: BrowserTab) {
  for label in ["File", "New worksheet"] { tab.click(label) }
}

pub fn set_count(tab: BrowserTab, count: Int) {
  tab.type("Problems", "{count}")
  tab.press("enter")
}

// There are 36 of these.
pub fn add_small_differences(tab: BrowserTab, count: Int) {
  for label in ["Add subtraction", "Digits on top: 1", "Across zero: Any"] { tab.click(label) }
  set_count(tab, count)
}

// Sets the open card to one-digit sums with a carry, of which there are 25.
pub fn ask_for_carrying_facts(tab: BrowserTab) {
  for label in ["Digits on top: 1", "Digits below: 1", "Carries: 1"] { tab.click(label) }
}

pub const got_wrong = "A problem they got wrong"
pub const card_field = "Type a problem for this block"

pub fn more_like(tab: BrowserTab, text: Str) {
  tab.type(got_wrong, text)
  tab.click("More like this")
}

pub fn saved_file(tab: BrowserTab) -> Text {
  for label in ["File", "Save as a file"] { tab.click(label) }
  (tab.downloads().last() else panic("it was just saved")).text()
}

pub fn open_file(tab: BrowserTab, text: Str) {
  tab.add_file("worksheet.json", "application/json", text.bytes)
  tab.type("Worksheet file", "worksheet.json")
}

pub fn add_from_file(tab: BrowserTab, text: Str) {
  tab.add_file("blocks.json", "application/json", text.bytes)
  tab.type("File of blocks to add", "blocks.json")
}

// What's given in each problem of the preview, as in "457+813", or "2436" for 436 ÷ 2.
pub fn problems(tab: BrowserTab) -> List<Text> {
  tab.texts(css(".preview .cell > svg")).map(text => text.replace(" ", ""))
}

pub fn read_version(tab: BrowserTab, letter: Str) -> List<Text> {
  tab.click(letter)
  problems(tab)
}

// This leaves A showing.
pub fn both_versions(tab: BrowserTab) -> List<List<Text>> {
  [read_version(tab, "B"), read_version(tab, "A")]
}

pub fn headings(tab: BrowserTab) -> List<Text> { tab.texts(css(".preview h3")) }

pub fn numbers(tab: BrowserTab, selector: Str) -> List<Text> {
  tab.texts(css(".preview {selector} .problem-number"))
}

pub fn numbers_of(tab: BrowserTab, question: Str) -> List<Text> {
  numbers(tab, ".cell:has([aria-label='{question}'])")
}

pub fn locked_numbers(tab: BrowserTab) -> List<Text> { numbers(tab, ".locked") }

// These are the last problems on the version that's showing, and start at this number.
pub fn expect_to_end_with(tab: BrowserTab, first: Int, questions: [Text]) {
  for at, it in questions { expect numbers_of(tab, it) == ["{first + at}."] }
  expect tab.count(css(".preview .cell")) == first + questions.size - 1
}

// The marks of a problem's answer, in the order that they're written.
pub fn answer(tab: BrowserTab, question: Str) -> Text {
  tab.click("Worked key")
  written = tab.texts(css(".preview [aria-label='{question}'] text.answer")).join(" ")
  tab.click("Pupil’s sheet")
  written
}

// The tabs in order, with brackets round the one that's showing, as in "A [B] C".
pub fn tabs(tab: BrowserTab) -> Text {
  showing = tab.texts(css("[role=tab][aria-selected=true]"))[0]
  expect tab.texts(css(".preview .version"))[0] == "Version {showing}"
  tab.texts(css("[role=tab]")).join(" ").replace(showing, "[{showing}]")
}

pub fn summaries(tab: BrowserTab) -> List<Text> { tab.texts(css(".opener small")) }

// The typed problems on the open card.
pub fn listed(tab: BrowserTab) -> List<Text> { tab.texts(css(".typed-problem span")) }

pub fn is_asking(tab: BrowserTab) -> Bool { tab.count(css("dialog[open]")) > 0 }

pub fn warns_before_printing(tab: BrowserTab) -> Bool {
  tab.click("Print")
  warns = tab.is_visible("Some versions share problems.")
  tab.press("escape")
  warns
}
