// Where the focus goes, for someone who has no mouse.
import test_tabs { BrowserTab, css, open_tab }
import ../arithmetic/fractions
import ./helpers { open_draft, problems }
import ../worksheet/block { Block }
import ../worksheet/drafts { Draft, dealt }
import ../worksheet/fixtures { any_facts, no_such_sum, sums }

with test_tabs

const one_sum = Block { id: 1, recipe: any_facts, count: 1 }

const related_differences = fractions.Traits {
  operation: :subtract,
  largest_denominator: 6,
  denominators: :related,
}

// The second block has the four of its problems that need no simplifying, three to a row. Any other
// is wider, so a reroll leaves two to a row.
fn open_narrow_fractions(first_block: Block) -> BrowserTab {
  open_draft(Draft {
    blocks: [first_block, Block { id: 2, recipe: :fractions(related_differences), count: 4 }],
    sheets: [dealt(2, ["1/2 − 1/4", "3/4 − 1/2", "1/3 − 1/6", "5/6 − 2/3"])],
  })
}

test "pressing Enter twice on a problem's Reroll leaves its neighbors alone" {
  tab = open_narrow_fractions(one_sum)
  before = problems(tab)
  tab.focus("Reroll problem 5")
  for _ in 0..2 { tab.press("enter") }
  expect problems(tab)[..4] == before[..4]
}

// This leaves space on the page for just one more row.
const most_of_a_page = Block { id: 1, recipe: sums(6, 6, carries: 0), count: 21 }

// This is short until a reroll frees a problem, and then the later ones' numbers go up.
const one_wanted = Block {
  id: 1,
  recipe: :fractions(fractions.Traits { ..related_differences, simplifying: false }),
  count: 1,
}

test "the focus follows a problem to another row, page or number" {
  set_time_limit(120s)
  tab = open_narrow_fractions(each(one_sum, most_of_a_page, one_wanted))
  from_the_end = each(0..4)
  tab.focus("Reroll problem {problems(tab).size - from_the_end}")
  for (key, tool) in [
    ("enter", "Reroll"), ("ctrl+z", "Reroll"), ("tab", "Lock"), ("ctrl+shift+z", "Lock"),
    ("enter", "Lock"),
  ] {
    tab.press(key)
    expect tab.is_focused("{tool} problem {problems(tab).size - from_the_end}")
  }
}

// The bar above the paper stays at the top of the window, with any notices.
fn focus_below_bar(tab: BrowserTab) -> F64 {
  bar = tab.bounding_box(css(".pinned"))
  tab.bounding_box(css(".problem-tools :focus")).y - (bar.y + bar.height)
}

test "Shift+Tab doesn't go behind the bar above the paper" {
  set_time_limit(120s)
  tab = open_tab("/")
  tab.resize(800, 700)
  for label in ["Block 2: Subtraction", "Borrows: 0"] { tab.click(label) }
  tab.focus("Lock problem 16")
  for _ in 1..2 * 16 {
    tab.press("shift+tab")
    expect focus_below_bar(tab) >= 0.0
  }
}

test "the focus comes out from behind the tallest bar, in any shape of window" {
  set_time_limit(120s)
  blocks = List.filled_by(12, id => {
    if id < 2 {
      Block { ..most_of_a_page, id }
    } else {
      Block { id, recipe: no_such_sum, count: 1 }
    }
  })

  tab = open_draft(Draft { blocks, sheets: [[], [], [], [], [], []] })
  for (width, height) in [(1400, 1000), (900, 600), (800, 700), (320, 640)] {
    tab.resize(width, height)
    tab.focus("Lock problem 7")
    tab.scroll_by(css(".problem-tools :focus"), 0.0, focus_below_bar(tab) + 30.0)
    expect focus_below_bar(tab) < 0.0
    tab.press("shift+tab")
    expect focus_below_bar(tab) >= 0.0
  }
}
