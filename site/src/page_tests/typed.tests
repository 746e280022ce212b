// The typed problems on a block's card, and in files.
import test_tabs { BrowserTab, css, open_tab }
import ../arithmetic/typing
import ../worksheet/block { Block }
import ../worksheet/drafts { Draft }
import ../worksheet/fixtures { sums }
import ./helpers {
  both_versions, card_field, listed, more_like, open_draft, open_file, open_new_worksheet, problems,
  saved_file, set_count,
}

with test_tabs

fn add_on_card(tab: BrowserTab, text: Str) {
  tab.type(card_field, text)
  tab.click("Add")
}

fn open_with_503() -> BrowserTab {
  tab = open_new_worksheet(2)
  more_like(tab, "503-278")
  tab
}

test "a second typed problem comes second, and each version loses just its last" {
  set_time_limit(120s)
  tab = open_with_503()
  before = both_versions(tab)
  add_on_card(tab, "602 − 345")
  after = both_versions(tab)
  expect after == before.map(was => was[..1] + ["602−345"] + was[1..5])
  expect tab.value("Problems") == "6" and tab.value(card_field) == ""
  expect listed(tab) == ["503 − 278", "602 − 345"]

  for (text, reason) in [
    ("532 − 278", "532 − 278 lacks this block’s trait “borrowing across zero”."),
    ("503 − 278", "Block 1 already has 503 − 278."),
    ("503 − 0", "A problem can’t have the number 0."),
  ] {
    add_on_card(tab, text)
    expect tab.texts(css("#block-1 .refusal")) == [reason] and tab.value(card_field) == text
  }

  expect both_versions(tab) == after
  tab.click("Undo")
  expect both_versions(tab) == before and listed(tab) == ["503 − 278"]
}

test "a typed problem can be the example, and Remove deals another without asking" {
  set_time_limit(120s)
  tab = open_with_503()
  add_on_card(tab, "602 − 345")
  tab.click("Work the first one as an example")
  for letter in ["A", "B"] {
    tab.click(letter)
    expect tab.texts(css(".preview text.answer")) == ["5", "2", "2"]
  }

  expect tab.count(css(".alert")) == 0
  tab.click("Work the first one as an example")
  before = both_versions(tab)
  tab.click("Remove 503 − 278")
  for at, now in both_versions(tab) {
    expect now.size == 6 and now[0] == "602−345" and now[..5] == before[at][1..]
    expect not now.has("503−278")
  }

  expect listed(tab) == ["602 − 345"]
  tab.click("Undo")
  expect both_versions(tab) == before
}

test "the count goes up to keep a lock, and a change that would drop them asks about each once" {
  set_time_limit(120s)
  tab = open_with_503()
  set_count(tab, 2)
  before = both_versions(tab)
  tab.click("Lock problem 2")
  add_on_card(tab, "602 − 345")
  after = both_versions(tab)
  expect tab.value("Problems") == "3"
    and after == before.map(was => was[..1] + ["602−345"] + was[1..])

  for label in ["Across zero: Never", "New worksheet", "Remove block 1"] {
    if label == "New worksheet" { tab.click("File") }
    tab.click(label)
    expect tab.is_visible("Discard 3 typed or locked problems?")
    tab.click("Cancel")
    expect both_versions(tab) == after
  }

  set_count(tab, 1)
  expect tab.is_visible("Discard 2 typed or locked problems?")
  tab.click("Discard")
  expect both_versions(tab) == [["503−278"], ["503−278"]]
  tab.click("Reroll all")
  expect tab.has_text(css(".toast"), "Nothing changed. These problems are typed or locked, or")
}

test "any block takes a typed problem, and keeps it through traits that it still has" {
  set_time_limit(120s)
  tab = open_tab("/")
  before = problems(tab)
  tab.type(card_field, "813+457")
  tab.press_in(card_field, "enter")

  // The sample's first problem was that one turned round.
  expect before[0] == "457+813" and problems(tab) == ["813+457"] + before[1..]
  tab.click("Carries: Any")
  expect problems(tab)[0] == "813+457" and problems(tab)[1..6] != before[1..6]
  tab.click("Carries: 1")
  expect tab.is_visible("Discard 1 typed problem?")
  tab.click("Discard")
  expect listed(tab) == [] and problems(tab).size == 22
}

test "a block of 30 refuses one if a version has nothing to give up" {
  set_time_limit(120s)
  typed = List.filled_by(30, at => typing.parse("{50 + at} + 10"))
  tab = open_draft(Draft { blocks: [Block { id: 1, recipe: sums(2, 2), count: 30, typed }] })
  add_on_card(tab, "11 + 11")
  expect tab.texts(css(".refusal"))
    == ["A block holds up to 30 problems, and a version has only typed or locked ones."]
  expect listed(tab).size == 30 and tab.is_disabled("Undo")
}

test "a file is damaged if its typed problem lacks the traits, and asks if it has another" {
  set_time_limit(120s)
  tab = open_with_503()
  (saved, before) = (saved_file(tab), both_versions(tab))
  open_file(tab, saved.replace(`"top":503,"bottom":278`, `"top":532,"bottom":278`))
  expect tab.is_visible("That file isn’t a worksheet from this page, or it’s damaged.")
  open_file(tab, saved.replace(`"top":503,"bottom":278`, `"top":503,"bottom":279`))
  expect tab.is_visible("Discard 1 typed problem?")
  tab.click("Cancel")
  expect both_versions(tab) == before
  open_file(tab, saved)
  expect tab.has_text(css(".toast"), "The worksheet is open.") and both_versions(tab) == before
}

test "a refusal at the foot of the window is brought into view" {
  set_time_limit(120s)
  tab = open_tab("/")
  tab.resize(1280, 700)
  more_like(tab, "503-278")
  add_on_card(tab, "532 − 278")
  reason = tab.bounding_box(css(".refusal"))
  expect reason.y + reason.height <= 700.5
}
