// Reads the page back, for the page tests.
import test_tabs { BrowserTab, css }

// What's given in each problem of the preview, as in "457+813", or "2436" for 436 ÷ 2.
pub fn problems(tab: BrowserTab) -> List<Text> {
  tab.texts(css(".preview .cell > svg")).map(text => text.replace(" ", ""))
}

pub fn headings(tab: BrowserTab) -> List<Text> { tab.texts(css(".preview h3")) }
