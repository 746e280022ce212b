// "Add blocks from a file…", which the code calls joining.
import json
import test_tabs { css, open_tab }
import ../arithmetic/division
import ../arithmetic/subtraction
import ../arithmetic/typing
import ../worksheet/block { Block }
import ../worksheet/drafts { Draft, dealt }
import ./helpers {
  add_from_file, expect_to_end_with, headings, is_asking, locked_numbers, more_like, numbers,
  numbers_of, open_file, open_new_worksheet, problems, read_version, saved_file,
  start_new_worksheet, summaries,
}

with test_tabs

const week_3_a: List<Text> = [
  "5003 − 2786", "7002 − 3458", "6004 − 1237", "9001 − 4563", "1036 ÷ 23", "4571 ÷ 12", "8123 ÷ 45",
]

const week_3_b: List<Text> = [
  "5003 − 2786", "8005 − 2679", "4003 − 1548", "3006 − 1789", "2999 ÷ 31", "7001 ÷ 64", "5555 ÷ 18",
]

// The first problem is typed, and A's third is locked.
fn week_3() -> Text {
  differences = Block {
    id: 1,
    recipe: :subtraction(subtraction.Traits {
      top_digits: 4,
      bottom_digits: 4,
      borrows: 3,
      across_zero: true,
    }),
    count: 4,
    has_example: true,
    typed: [typing.parse("5003 − 2786")],
  }

  divisions = Block {
    id: 2,
    recipe: :division(division.Traits { dividend_digits: 4, divisor_digits: 2, remainder: true }),
    count: 3,
    instruction: "Check by multiplying.",
    spare_rows: 2,
  }

  Draft {
    blocks: [differences, divisions],
    sheets: [
      dealt(1, week_3_a[1..4], locked: ["6004 − 1237"]) + dealt(2, week_3_a[4..]),
      dealt(1, week_3_b[1..4]) + dealt(2, week_3_b[4..]),
    ],
    letters: ["A", "B"],
    title: "Week 3",
    squares: :large,
    shows_grid: false,
  }.text()
}

const added_two = "Added 2 blocks. Undo takes them away."

test "the File menu offers it under Open" {
  tab = open_tab("/")
  tab.click("File")
  expect tab.texts(css("[role=menuitem]"))
    == ["New worksheet", "Open a file…", "Add blocks from a file…", "Save as a file"]
}

test "Week 3's blocks come after the sample's, with their settings, problems and locks" {
  set_time_limit(120s)
  tab = open_tab("/")
  (b, a) = (read_version(tab, "B"), read_version(tab, "A"))
  add_from_file(tab, week_3())
  expect tab.is_visible(added_two) and not is_asking(tab)
  for (letter, own, added) in [("A", a, week_3_a), ("B", b, week_3_b)] {
    expect read_version(tab, letter)[..22] == own
    expect_to_end_with(tab, 23, added)
    expect numbers(tab, ".typed") == ["23."]
    expect locked_numbers(tab).join(" ") == if letter == "A" { "25." } else { "" }

    // Only the example is worked, and its answer is written from the ones leftward.
    expect tab.texts(css(".preview text.answer")) == ["7", "1", "2", "2"]
  }

  expect summaries(tab)[4..] == [
    "4-digit − 4-digit, 3 borrows, borrowing across zero",
    "4-digit ÷ 2-digit, with a remainder",
  ]

  expect tab.value("Problems") == "4" and headings(tab)[5] == "Check by multiplying."
  tab.click("Block 6: Long division")
  expect tab.value("Problems") == "3" and tab.attribute("Spare rows: 2", "aria-pressed") == "true"
  expect tab.value("Title") == "Arithmetic practice" and tab.is_checked("Draw the grid lines")
  expect tab.attribute("6 mm", "aria-pressed") == "true"
}

test "the paper scrolls to the first added block" {
  set_time_limit(120s)
  tab = open_tab("/")
  tab.resize(1200, 600)
  add_from_file(tab, week_3())
  (bar, heading) = (tab.bounding_box(css(".pinned")), tab.bounding_boxes(css(".preview h3"))[4])
  expect bar.y + bar.height <= heading.y and heading.y + heading.height <= 600.0
}

test "one Undo takes added blocks away, and otherwise they're like any others" {
  set_time_limit(120s)
  tab = open_tab("/")
  sample = saved_file(tab)
  add_from_file(tab, week_3())
  joined = saved_file(tab)
  tab.click("Undo")
  expect saved_file(tab) == sample and problems(tab).size == 22 and tab.is_disabled("Undo")
  tab.click("Redo")
  expect saved_file(tab) == joined
  tab.reload()
  expect saved_file(tab) == joined and problems(tab).size == 29

  tab.click("Reroll all")
  expect week_3_a.flat_map(it => numbers_of(tab, it)) == ["23.", "25."]
  (a, b) = (problems(tab), read_version(tab, "B"))
  expect week_3_b.flat_map(it => numbers_of(tab, it)) == ["23."]
  blocks = summaries(tab)
  tab.click("Remove block 1")
  expect summaries(tab) == blocks[1..] and problems(tab) == b[6..]
  expect read_version(tab, "A") == a[6..] and locked_numbers(tab) == ["19."]
}

test "each version takes the file's with the same letter, or else is dealt its own" {
  set_time_limit(120s)
  tab = open_tab("/")
  for label in ["Add a version", "A", "Remove Version A", "C"] { tab.click(label) }
  add_from_file(tab, week_3())
  expect tab.texts(css("[role=tab]")) == ["B", "C"] and not is_asking(tab)
  expect tab.texts(css(".preview .version"))[0] == "Version C" and problems(tab).size == 29
  expect week_3_b.flat_map(it => numbers_of(tab, it)) == ["23."]
  expect locked_numbers(tab).is_empty()
  tab.click("B")
  expect_to_end_with(tab, 23, week_3_b)
  expect locked_numbers(tab).is_empty()
}

test "a new worksheet takes only the Version A of one file, and then of another" {
  set_time_limit(120s)
  tab = open_tab("/")
  (sample, sample_a) = (saved_file(tab), problems(tab))
  start_new_worksheet(tab)
  add_from_file(tab, week_3())
  expect summaries(tab).size == 2 and tab.texts(css("[role=tab]")) == ["A"]
  expect_to_end_with(tab, 1, week_3_a)
  expect locked_numbers(tab) == ["3."]
  before = problems(tab)
  add_from_file(tab, sample)
  expect summaries(tab).size == 6 and problems(tab) == before + sample_a
}

test "a file may bring the blocks up to 12, but not to 13" {
  set_time_limit(120s)
  tab = open_tab("/")
  for _ in 0..6 { tab.click("Add addition") }
  ten = saved_file(tab)
  add_from_file(tab, week_3())
  expect summaries(tab).size == 12
  for label in ["Undo", "Add addition"] { tab.click(label) }
  eleven = saved_file(tab)
  add_from_file(tab, week_3())
  expect tab.is_visible("That would make 13 blocks, and 12 is the most.")
  expect saved_file(tab) == eleven
  tab.click("Undo")
  expect saved_file(tab) == ten
}

test "an empty or a damaged file is refused, and Open still replaces the worksheet" {
  set_time_limit(120s)
  (file, reason) = each(
    (saved_file(open_new_worksheet(1)), "That worksheet has no blocks to add."),
    (
      week_3().replace("5003", "5893"),
      "That file isn’t a worksheet from this page, or it’s damaged.",
    ),
  )

  tab = open_tab("/", browser: "another")
  before = problems(tab)
  add_from_file(tab, file)
  expect tab.is_visible(reason) and tab.count(css(".toast")) == 1
  expect problems(tab) == before and problems(tab).size == 22 and tab.is_disabled("Undo")
  open_file(tab, week_3())
  expect_to_end_with(tab, 1, week_3_a)
  expect tab.value("Title") == "Week 3" and tab.attribute("9 mm", "aria-pressed") == "true"
}

test "a file from before letters gives its first version to A, and its second to B" {
  set_time_limit(120s)
  versions = [20, 30].map(first => List.filled_by(4, at => "{first + at} + 45"))
  file = json.fill(
    `
      {"worksheet":{"sheets":[{"entries":?},{"entries":?}],
        "blocks":[{"id":1,"recipe":{"addition":{"top_digits":2,"bottom_digits":2}},"count":4}]}}
      `,
    dealt(1, versions[0]),
    dealt(1, versions[1]),
  )

  tab = open_tab("/")
  add_from_file(tab, file)
  expect tab.is_visible("Added 1 block. Undo takes it away.")
  expect_to_end_with(tab, 23, versions[0])
  tab.click("B")
  expect_to_end_with(tab, 23, versions[1])
}

test "the sample's own file gives it 22 other problems, without asking about a lock that both have" {
  set_time_limit(120s)
  tab = open_tab("/")
  tab.click("Lock problem 2")
  before = problems(tab)
  add_from_file(tab, saved_file(tab))
  expect tab.is_visible("Added 4 blocks. Undo takes them away.") and not is_asking(tab)
  expect problems(tab)[..22] == before and Set.of(problems(tab)).size == 44
  expect locked_numbers(tab) == ["2."] and tab.count(css(".alert")) == 0
}

test "a file is refused if it has a problem typed that the worksheet has typed" {
  set_time_limit(120s)
  tab = open_tab("/")
  add_from_file(tab, week_3())
  once = saved_file(tab)
  add_from_file(tab, week_3())
  expect tab.is_visible(
    "Block 5 already has 5003 − 2786. It’s typed in the file too, so nothing was added."
  )

  expect saved_file(tab) == once
  tab.click("Undo")
  expect problems(tab).size == 22 and tab.is_disabled("Undo")
}

// Its typed problem is the sample's first, turned round.
fn file_with_typed_sum() -> Text {
  other = open_tab("/", browser: "another")
  start_new_worksheet(other)
  more_like(other, "813 + 457")
  saved_file(other)
}

test "a file's typed problem replaces a dealt copy, and asks first if that's locked" {
  set_time_limit(120s)
  tab = open_tab("/")
  is_locked = each(false, true)
  if is_locked { tab.click("Lock problem 1") }
  (before, shown, file) = (saved_file(tab), problems(tab), file_with_typed_sum())
  add_from_file(tab, file)
  if is_locked {
    expect tab.is_visible("Discard 1 locked problem?")
    expect tab.is_visible("What’s typed in the file would replace it.")
    tab.click("Cancel")
    expect tab.count(css(".toast")) == 0 and saved_file(tab) == before
    add_from_file(tab, file)
    tab.click("Discard")
  }

  expect numbers_of(tab, "813 + 457") == ["23."] and numbers_of(tab, "457 + 813").is_empty()
  expect problems(tab)[..5] == shown[1..6] and problems(tab)[6..22] == shown[6..]
  tab.click("Undo")
  expect saved_file(tab) == before
}

test "the page asks before it leaves out a file's locked problem that the worksheet has" {
  set_time_limit(120s)
  tab = open_new_worksheet(1)
  more_like(tab, "6004 − 1237")
  before = problems(tab)
  add_from_file(tab, week_3())
  expect tab.is_visible("Discard 1 locked problem?")
  expect tab.is_visible(
    "No problem can be on a sheet twice, so the file’s blocks would come without it."
  )

  tab.click("Cancel")
  expect problems(tab) == before
  add_from_file(tab, week_3())
  tab.click("Discard")
  expect tab.is_visible(added_two) and problems(tab)[..5] == before
  expect week_3_a.flat_map(it => numbers_of(tab, it)).join(" ") == "6. 7. 1. 8. 10. 11. 12."
}

test "one question counts the locked problems that the worksheet and the file would lose" {
  set_time_limit(120s)
  tab = open_tab("/")
  for label in ["Lock problem 1", "Lock problem 2"] { tab.click(label) }
  more_like(tab, "813 + 457")
  tab.click("Discard")
  file = saved_file(tab)
  for label in ["Undo", "Lock problem 2"] { tab.click(label) }
  add_from_file(tab, file)
  expect tab.is_visible("Discard 2 locked problems?")
  expect tab.is_visible("No problem can be on a sheet twice, so there’s no place for them.")
}

test "a problem that the file has on another version stays, and both blocks say so" {
  set_time_limit(120s)
  tab = open_tab("/")
  (a, b) = (read_version(tab, "A"), read_version(tab, "B"))
  swapped = saved_file(tab).replace(`"A"`, `"X"`).replace(`"B"`, `"A"`).replace(`"X"`, `"B"`)
  add_from_file(tab, swapped)
  expect problems(tab) == b + a and read_version(tab, "A") == a + b
  expect tab.texts(css(".notices .alert")) == List.filled_by(8, at => {
    "Block {at + 1}: {if at % 4 == 3 { 8 } else { 12 }} problems are on more than one version."
  })
}

test "a question about a file doesn't overwrite what another tab has done meanwhile" {
  set_time_limit(120s)
  (one, other) = (open_tab("/"), open_tab("/"))
  one.click("Lock problem 1")
  add_from_file(one, file_with_typed_sum())
  add_from_file(other, week_3())
  one.click("Discard")
  expect one.count(css(".toast")) == 1
  expect one.is_visible("Another tab changed the worksheet. Please try again.")
  expect problems(one) == problems(other) and locked_numbers(one) == ["1.", "25."]
}
