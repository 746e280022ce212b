// Steps that the page tests share.
import test_tabs { BrowserTab, css }

// What's given in each problem of the preview, as in "457+813", or "2436" for 436 ÷ 2.
pub fn problems(tab: BrowserTab) -> List<Text> {
  tab.texts(css(".preview .cell > svg")).map(text => text.replace(" ", ""))
}

pub fn read_version(tab: BrowserTab, letter: Str) -> List<Text> {
  tab.click(letter)
  problems(tab)
}

pub fn headings(tab: BrowserTab) -> List<Text> { tab.texts(css(".preview h3")) }

pub fn open_file(tab: BrowserTab, text: Str) {
  tab.add_file("worksheet.json", "application/json", text.bytes)
  tab.type("Worksheet file", "worksheet.json")
}
