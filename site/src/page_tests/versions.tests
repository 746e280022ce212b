// Adding and removing versions, each of which keeps its letter for as long as it exists.
import test_tabs { BrowserTab, css, open_blank_tab, open_tab }
import ./helpers {
  locked_numbers, open_file, open_new_worksheet, problems, read_version, saved_file,
  start_new_worksheet, tabs,
}
import ./reading { saved_without_letters }

with test_tabs

test "each version has its own problems and its own locks" {
  tab = open_tab("/")
  first = problems(tab)
  tab.click("Add a version")
  third = problems(tab)
  expect third.size == 22 and not third.any(it => first.has(it))
  expect tab.texts(css(".preview .version")) == ["Version C"]
  tab.click("Lock problem 1")
  tab.click("Reroll block 1")
  tab.click("Reroll problem 7")
  expect problems(tab)[1] != third[1] and problems(tab)[6] != third[6]
  tab.click("A")
  expect problems(tab) == first and tab.attribute("Lock problem 1", "aria-pressed") == "false"
  tab.click("Remove Version A")
  tab.click("C")
  expect problems(tab)[0] == third[0]
  tab.click("Remove Version C")
  tab.click("Discard")
  expect tab.is_disabled("Remove Version B")
}

fn remove(tab: BrowserTab, letter: Str) {
  tab.click(letter)
  tab.click("Remove Version {letter}")
}

type Then = nothing | reload | save_and_open

test "B and C keep their letters when A is removed, on the screen and on paper" {
  set_time_limit(120s)
  tab = open_tab("/")
  tab.click("Add a version")
  (b, c) = (read_version(tab, "B"), read_version(tab, "C"))
  remove(tab, "A")
  match each(Then.nothing, Then.reload, Then.save_and_open) {
    :nothing => {}
    :reload => tab.reload()
    :save_and_open => {
      file = saved_file(tab)
      start_new_worksheet(tab)
      open_file(tab, file)
    }
  }

  expect tabs(tab) == "[B] C"
  expect problems(tab) == b and read_version(tab, "C") == c
  tab.set_printing(true)
  expect tab.texts(css(".masthead")) == [
    "Arithmetic practice Version B Name Date",
    "Arithmetic practice Version C Name Date",
    "Arithmetic practice Version B Answer key",
    "Arithmetic practice Version C Answer key",
  ]

  expect tab.texts(css(".page-number"))[..2] == ["Version B, page 1 of 1", "Version C, page 1 of 1"]
  expect tab.texts(css(".page text.given")).join("") == (b + c + b + c).join("")
}

test "a new version takes the earliest free letter, and is shown" {
  set_time_limit(120s)
  tab = open_tab("/")
  tab.click("Add a version")
  (b, c) = (read_version(tab, "B"), read_version(tab, "C"))
  tab.click("Lock problem 3")
  remove(tab, "A")
  tab.click("Add a version")
  expect tabs(tab) == "[A] B C"
  expect read_version(tab, "B") == b and read_version(tab, "C") == c
  expect locked_numbers(tab) == ["3."]
  tab.click("Add a version")
  expect tabs(tab) == "A B C [D]"
  for _ in 0..2 { tab.click("Undo") }
  expect tabs(tab) == "B [C]" and problems(tab) == c
  tab.click("Redo")
  expect tabs(tab) == "A B [C]" and problems(tab) == c
}

test "after a removal the next letter is shown, or else the last" {
  tab = open_new_worksheet(6)
  for (letter, rest) in [
    ("C", "A B [D] E F"), ("B", "A [D] E F"), ("F", "A D [E]"), ("A", "[D] E"), ("E", "[D]"),
  ] {
    remove(tab, letter)
    expect tabs(tab) == rest
  }
}

test "a tab stays on its version when another removes or adds an earlier one" {
  (one, other) = (open_tab("/"), open_tab("/"))
  for label in ["Add a version", "B"] { one.click(label) }
  b = problems(one)
  remove(other, "A")
  expect tabs(one) == "[B] C" and problems(one) == b
  other.click("Add a version")
  expect tabs(one) == "A [B] C" and problems(one) == b
}

type Place = Int where 0 <= it <= 5
type Step = add | remove(Place) | undo | redo | reload

// Each version's problems and locks, by its letter.
fn read_all(tab: BrowserTab) -> Map<Text, (List<Text>, Int)> {
  var found = Map<Text, (List<Text>, Int)>()
  for letter in tab.texts(css("[role=tab]")) {
    expect found.all((earlier, _) => earlier < letter)
    found[letter] = (read_version(tab, letter), tab.count(css(".locked")))
  }

  found
}

test "a letter names the same problems and locks, whatever is added or removed" (steps: [Step; 6]) {
  set_time_limit(120s)
  tab = open_blank_tab()
  tab.store(:local, "worksheet", saved_without_letters)
  tab.visit("/")
  var history: List<Map<Text, (List<Text>, Int)>> = [read_all(tab)], now = 0
  for step in steps {
    var next = copy history[now]
    match step {
      :add => {
        letter = ["A", "B", "C", "D", "E", "F"].first_where(it => not next.has(it)) else continue
        tab.click("Add a version")
        next[letter] = (problems(tab), 0)
      }
      :remove(place) => {
        if next.size == 1 { continue }
        letter = next.keys()[place % next.size]
        remove(tab, letter)
        if next.swap_remove(letter) is some((_, 1)) { tab.click("Discard") }
      }
      :undo => {
        tab.press("ctrl+z")
        now = max(now - 1, 0)
      }
      :redo => {
        tab.press("ctrl+shift+z")
        now = min(now + 1, history.size - 1)
      }
      :reload => {
        tab.reload()
        (history, now) = ([next], 0)
      }
    }

    if step is :add | :remove(_) { (history, now) = (history[..now + 1] + [next], now + 1) }
    expect read_all(tab) == history[now]
  }
}
