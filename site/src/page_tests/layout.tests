// The page's settings, and that things fit their places on paper and on the screen.
import test_tabs { BrowserTab, css, open_tab }
import ../worksheet/block { Block }
import ../worksheet/drafts { Draft }
import ../worksheet/fixtures { any_facts, no_such_sum, sums }
import ./helpers { open_draft, problems }

with test_tabs

test "the title and the grid can be changed, and the problems stay" {
  tab = open_tab("/")
  before = problems(tab)
  expect tab.count(css(".preview .squares")) == 22
  tab.type("Title", "Año 4: " + "é".repeat(70))
  tab.click("Draw the grid lines")
  tab.click("9 mm")
  tab.reload()
  expect tab.texts(css(".preview h2"))[0] == "Año 4: " + "é".repeat(53)
  expect tab.count(css(".preview .squares")) == 0 and problems(tab) == before
}

fn first_room_in_mm(tab: BrowserTab) -> Text {
  tab.set_printing(true)
  box = tab.bounding_boxes(css(".printout .cell > svg"))[0]
  tab.set_printing(false)
  "{(box.width / 96.0 * 25.4).to_fixed(0)} by {(box.height / 96.0 * 25.4).to_fixed(0)}"
}

test "a sum of four squares by four prints at the size that was chosen" {
  tab = open_tab("/")
  expect first_room_in_mm(tab) == "25 by 25"
  tab.click("9 mm")
  expect first_room_in_mm(tab) == "37 by 37"
  tab.click("Spare rows: 1")
  expect first_room_in_mm(tab) == "37 by 46"
}

test "every printed problem is inside its page, and clear of the others" {
  set_time_limit(120s)
  tab = open_tab("/")
  for label in [
    "Block 3: Long division",
    "Dividend digits: 5",
    "Remainder: Always",
    "Spare rows: 3",
  ] {
    tab.click(label)
  }

  tab.click(each("6 mm", "7 mm", "9 mm"))
  tab.set_printing(true)
  bodies = tab.bounding_boxes(css(".printout .body"))
  rooms = tab.bounding_boxes(css(".printout .cell > svg"))
  for room in rooms {
    expect bodies.any(body => {
      body.y <= room.y
        and room.y + room.height <= body.y + body.height
        and room.x + room.width <= body.x + body.width + 0.5
    })

    expect rooms.count(other => {
      other.x < room.x + room.width
        and room.x < other.x + other.width
        and other.y < room.y + room.height
        and room.y < other.y + other.height
    }) == 1
  }
}

test "the page fits a phone" {
  tab = open_tab("/")
  tab.resize(360, 740)
  tab.click("Block 4: Fractions")
  for _ in 0..4 { tab.click("Add a version") }
  expect tab.is_disabled("Add a version")
  expect not tab.overflows_horizontally(css("html, .segmented"))
}

test "a title in capitals that takes two lines starts inside its page" {
  tab = open_tab("/")
  tab.type("Title", "EMMA W. WORM: MAMMOTH HOMEWORK WOW")
  tab.set_printing(true)
  expect tab.bounding_boxes(css(".page h2"))[1].y >= tab.bounding_boxes(css(".page"))[1].y
}

test "the widest title and instruction of any length keep to their own space" {
  set_time_limit(120s)
  tab = open_tab("/")
  tab.click("Block 4: Fractions")
  for length in [1, 25, 34, 35, 60] {
    for field in ["Title", "Instruction"] { tab.type(field, "W".repeat(length)) }

    tab.set_printing(true)
    expect tab.texts(css(".page h2"))[0].size == length
      and tab.texts(css(".page h3"))[3].size == length

    (titles, lines) = (tab.bounding_boxes(css(".page h2")), tab.bounding_boxes(css(".masthead p")))
    for at, paper in tab.bounding_boxes(css(".page")) {
      expect paper.y <= titles[at].y and not titles[at].overlaps(lines[at])
    }

    others = lines + tab.bounding_boxes(css(".problem-number, .cell > svg"))
    for heading in tab.bounding_boxes(css(".page h3")) {
      expect not others.any(other => other.overlaps(heading))
    }

    tab.set_printing(false)
  }
}

test "the buttons over a one-digit sum stay between its number and its right edge" {
  set_time_limit(120s)
  long = List.filled_by(3, id => Block { id, recipe: sums(2, 2), count: 30 })

  // These are numbered from 91 to 105.
  narrow = Block { id: 3, recipe: any_facts, count: 15 }
  tab = open_draft(Draft { blocks: long + [narrow] })
  numbers = tab.bounding_boxes(css(".preview .problem-number"))
  buttons = tab.bounding_boxes(css(".preview .problem-tools button"))
  rooms = tab.bounding_boxes(css(".preview .cell > svg"))
  for at in 90..105 {
    (reroll, lock) = (buttons[2 * at], buttons[2 * at + 1])
    expect numbers[at].x + numbers[at].width <= reroll.x + 0.5
    expect lock.x + lock.width <= rooms[at].x + rooms[at].width + 0.5
    expect min(reroll.width, lock.width) >= rooms[at].width / 4.0
  }
}

test "a window 700 high shows six notices, and says when there are more below" {
  set_time_limit(120s)
  count = each(6, 12)
  blocks = List.filled_by(count, id => Block { id, recipe: no_such_sum, count: 1 })
  tab = open_draft(Draft { blocks })
  tab.resize(1280, 700)
  frame = tab.bounding_box(css(".notices"))
  shown =
    tab.bounding_boxes(css(".notices p")).count(it => it.y + it.height <= frame.y + frame.height)
  expect shown == 6 and tab.is_visible("{count} notices")
  expect tab.is_visible("More below ↓") == (count > 6)
  tab.scroll_by(css(".notices"), 0.0, 1000.0)
  expect not tab.is_visible("More below ↓")
}
