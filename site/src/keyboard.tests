// Where the focus goes, for someone who has no mouse.
import test_tabs { BrowserTab, css, open_tab }
import ./helpers { problems }

with test_tabs

const one_sum = `"recipe":{"addition":{"top_digits":1,"bottom_digits":1}},"count":1`

// The second block has the four of its problems that need no simplifying, three to a row. Any other
// is wider, so a reroll leaves two to a row.
fn open_narrow_fractions(first_block: Str) -> BrowserTab {
  entries = [(1, 2, 1, 4), (3, 4, 1, 2), (1, 3, 1, 6), (5, 6, 2, 3)].map(((a, b, c, d)) => {
    `{"block_id":2,"problem":{"fractions":{"left":LEFT,"operation":"subtract","right":RIGHT}}}`
      .replace("LEFT", "\{\"top\":{a},\"bottom\":{b}}")
      .replace("RIGHT", "\{\"top\":{c},\"bottom\":{d}}")
  })

  saved = `{"worksheet":{"blocks":[{"id":1,FIRST},{"id":2,"count":4,"recipe":{"fractions":`
    + `{"operation":"subtract","largest_denominator":6,"denominators":"related"}}}],`
    + `"sheets":[{"entries":[ALL]}]}}`
  tab = open_tab("/")
  tab.store(
    :unsent,
    "worksheet",
    saved.replace("FIRST", first_block).replace("ALL", entries.join(",")),
  )
  tab
}

test "pressing Enter twice on a problem's Reroll leaves its neighbors alone" {
  tab = open_narrow_fractions(one_sum)
  before = problems(tab)
  tab.focus("Reroll problem 5")
  for _ in 0..2 { tab.press("enter") }
  expect problems(tab)[..4] == before[..4]
}

// This leaves space on the page for just one more row.
const most_of_a_page =
  `"recipe":{"addition":{"top_digits":6,"bottom_digits":6,"carries":0}},"count":21`

// This is short until a reroll frees a problem, and then the later ones' numbers go up.
const one_wanted = `"recipe":{"fractions":{"operation":"subtract","largest_denominator":6,`
  + `"denominators":"related","simplifying":false}},"count":1`

test "the focus follows a problem to another row, page or number" {
  set_time_limit(120s)
  tab = open_narrow_fractions(each(one_sum, most_of_a_page, one_wanted))
  from_the_end = each(0..4)
  tab.focus("Reroll problem {problems(tab).size - from_the_end}")
  for (key, tool) in [
    ("enter", "Reroll"), ("ctrl+z", "Reroll"), ("tab", "Lock"), ("ctrl+shift+z", "Lock"),
    ("enter", "Lock"),
  ] {
    tab.press(key)
    expect tab.is_focused("{tool} problem {problems(tab).size - from_the_end}")
  }
}

// The bar above the paper stays at the top of the window, with any notices.
fn focus_below_bar(tab: BrowserTab) -> F64 {
  bar = tab.bounding_box(css(".pinned"))
  tab.bounding_box(css(".problem-tools :focus")).y - (bar.y + bar.height)
}

test "Shift+Tab doesn't go behind the bar above the paper" {
  set_time_limit(120s)
  tab = open_tab("/")
  tab.resize(800, 700)
  for label in ["Block 2: Subtraction", "Borrows: 0"] { tab.click(label) }
  tab.focus("Lock problem 16")
  for _ in 1..2 * 16 {
    tab.press("shift+tab")
    expect focus_below_bar(tab) >= 0.0
  }
}

test "the focus comes out from behind the tallest bar, in any shape of window" {
  set_time_limit(120s)
  no_such_sum = `"recipe":{"addition":{"top_digits":1,"bottom_digits":1,"carries":2}},"count":1`
  blocks =
    List.filled_by(12, id => "\{\"id\":{id},{if id < 2 { most_of_a_page } else { no_such_sum }}}")
  sheets = List<Text>.filled(6, `{"entries":[]}`)
  saved = `{"worksheet":{"blocks":[` + blocks.join(",") + `],"sheets":[` + sheets.join(",") + "]}}"
  tab = open_tab("/")
  tab.store(:unsent, "worksheet", saved)
  for (width, height) in [(1400, 1000), (900, 600), (800, 700), (320, 640)] {
    tab.resize(width, height)
    tab.focus("Lock problem 7")
    tab.scroll_by(css(".problem-tools :focus"), 0.0, focus_below_bar(tab) + 30.0)
    expect focus_below_bar(tab) < 0.0
    tab.press("shift+tab")
    expect focus_below_bar(tab) >= 0.0
  }
}
