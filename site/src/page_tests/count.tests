// Entering a block's count of problems.
import test_tabs { BrowserTab, css, open_tab }
import ./helpers { both_versions, is_asking, locked_numbers, problems, set_count }

with test_tabs

// Types over the count a key at a time, and doesn't enter it.
fn begin_count(tab: BrowserTab, keys: Str) {
  tab.press_in("Problems", "ctrl+a")
  for key in keys.chars { tab.press("{key}") }
}

fn open_with_count(count: Int) -> BrowserTab {
  tab = open_tab("/")
  set_count(tab, count)
  tab
}

test "typing a lower count keeps the first problems, as one step of Undo" {
  set_time_limit(120s)
  (was, now) = each((20, 15), (30, 25))
  tab = open_with_count(was)
  before = both_versions(tab)
  begin_count(tab, "{now}")
  tab.press("tab")
  expect both_versions(tab) == before.map(it => it[..now] + it[was..])
  tab.click("Undo")
  expect both_versions(tab) == before and tab.value("Problems") == "{was}"
}

test "a typed count asks only about the locks that don't fit in it, and only once" {
  set_time_limit(120s)
  tab = open_with_count(20)
  for label in ["Lock problem 2", "Lock problem 3"] { tab.click(label) }
  kept = both_versions(tab).map(it => it[..15] + it[20..])
  begin_count(tab, "15")
  tab.press("tab")
  expect not is_asking(tab)
  expect locked_numbers(tab) == ["2.", "3."]

  begin_count(tab, "1")
  tab.press(each("tab", "enter"))
  expect tab.is_visible("Discard 1 locked problem?")
  tab.click("Cancel")
  expect tab.value("Problems") == "15"
  tab.focus("Title")
  expect not is_asking(tab) and both_versions(tab) == kept
}

test "a count that would drop a locked problem goes back if that's refused" {
  tab = open_tab("/")
  kept = problems(tab)[4..6]
  tab.click("Lock problem 5")
  tab.click("Lock problem 6")
  set_count(tab, 2)
  set_count(tab, 1)
  tab.click("Cancel")
  expect tab.value("Problems") == "2" and problems(tab)[..2] == kept
}

type Way = enter | tab | click_away | tap_away | paste | after_a_slip

fn enter_count(tab: BrowserTab, count: Int, way: Way) {
  match way {
    :paste => {
      tab.press_in("Problems", "ctrl+a")
      tab.paste("Problems", "{count}")
    }
    :after_a_slip => {
      begin_count(tab, "1")
      tab.press("backspace")
      for key in "{count}".chars { tab.press("{key}") }
    }
    else => begin_count(tab, "{count}")
  }

  match way {
    :tab => tab.press("tab")
    :click_away => tab.click("Pupil’s sheet")
    :tap_away => tab.tap("Pupil’s sheet")
    else => tab.press("enter")
  }
}

// The last unlocked problems go, until the rest fit.
fn fitting(shown: [Text], locked: [Text], count: Int) -> List<Text> {
  var kept: List<Text> = shown
  while kept.size > count {
    kept.remove(kept.find_last_where(it => not locked.has(it)) else panic("the locks fit"))
  }

  kept
}

test "any count, however it's entered, keeps every problem that fits and is one step" {
  set_time_limit(120s)
  way = each(Way.all)
  tab = open_with_count(20)
  for label in ["Remove block 4", "Remove block 3", "Remove block 2", "Lock problem 18"] {
    tab.click(label)
  }

  locked = [problems(tab)[17]]
  before = both_versions(tab)
  first = each(1, 11, 21)
  for count in first..first + 10 {
    enter_count(tab, count, way)
    for at, now in both_versions(tab) {
      expect now.size == count
      expect now[..min(count, 20)] == fitting(before[at], locked, count)
    }

    if count != 20 { tab.click("Undo") }
    expect problems(tab) == before[1] and tab.value("Problems") == "20"
  }

  // That left no step behind.
  expect both_versions(tab) == before
  tab.click("Undo")
  expect tab.count(css(".locked")) == 0
}

test "what isn't a count is refused, and changes nothing" {
  tab = open_tab("/")
  before = problems(tab)
  tab.type("Problems", each("", "0", "31", "-5", "1.5", "1 5", "six", "99999999999999999999"))
  tab.press(each("enter", "tab"))
  expect tab.is_visible("A block can have from 1 to 30 problems.")
  expect tab.value("Problems") == "6" and problems(tab) == before and tab.is_disabled("Undo")
}

test "a count may have spaces round it, and entering the same one again is no step" {
  tab = open_tab("/")
  before = problems(tab)
  for text in [" 8 ", "8"] {
    tab.type("Problems", text)
    tab.press("enter")
    expect tab.value("Problems") == "8"
    expect problems(tab).size == 24 and problems(tab)[..6] == before[..6]
  }

  tab.click("Undo")
  expect problems(tab) == before and before.size == 22 and tab.is_disabled("Undo")
}

test "a count is entered before the change that it's left for" {
  tab = open_tab("/")
  begin_count(tab, "15")
  if each(true, false) { tab.click("Spare rows: 2") } else { tab.tap("Spare rows: 2") }
  expect problems(tab).size == 31 and tab.attribute("Spare rows: 2", "aria-pressed") == "true"
  tab.click("Undo")
  expect problems(tab).size == 31 and tab.attribute("Spare rows: 0", "aria-pressed") == "true"
}

test "a count that's half typed isn't entered by a reload, or by another tab's change" {
  tab = open_with_count(20)
  before = problems(tab)
  begin_count(tab, "1")
  if each(true, false) { tab.reload() } else { open_tab("/").click("Lock problem 2") }
  expect problems(tab) == before
}

test "a look at another window doesn't enter half of a count" {
  tab = open_with_count(20)
  before = problems(tab)
  begin_count(tab, "1")
  tab.fire_event("Problems", "blur")
  for key in ["5", "enter"] { tab.press(key) }
  expect problems(tab) == before[..15] + before[20..]
}
