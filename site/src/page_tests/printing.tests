// What's printed, and the Print options.
import test_tabs { BoundingBox, BrowserTab, css, open_tab, wait }
import ./helpers { card_field, more_like, open_file, problems }

with test_tabs

test "the printout has every version and then every key, with none of the controls" {
  tab = open_tab("/")
  tab.click("Lock problem 1")
  first = problems(tab)
  tab.click("B")
  both = first + problems(tab)
  tab.set_printing(true)
  expect tab.texts(css(".masthead")) == [
    "Arithmetic practice Version A Name Date",
    "Arithmetic practice Version B Name Date",
    "Arithmetic practice Version A Answer key",
    "Arithmetic practice Version B Answer key",
  ]

  expect tab.texts(css(".page:has(.blanks) text")).join("") == both.join("")
  expect tab.texts(css(".page:has(.key-label) text.given")).join("") == both.join("")
  expect tab.texts(css("button, .locked")).is_empty()
}

test "the keys can be left out, and the button counts the pages" {
  tab = open_tab("/")
  tab.click("Add long division")
  tab.click("Add a version")
  tab.click("Print")
  expect tab.is_visible("Print 12 pages")
  tab.click("Worked keys")
  tab.click("Print 6 pages")
  tab.set_printing(true)
  expect tab.texts(css(".page-number")).size == 6 and tab.texts(css("text.answer")).is_empty()
}

test "the keys can be printed alone, but not nothing at all" {
  tab = open_tab("/")
  tab.click("Print")
  tab.click("Pupils’ sheets")
  expect tab.is_disabled("Worked keys")
  tab.click("Print 2 pages")
  tab.set_printing(true)
  expect tab.texts(css(".masthead p")) == ["Answer key", "Answer key"]
}

// All the words that would be printed, and where the pages are in the whole.
fn printed(tab: BrowserTab) -> (List<Text>, List<BoundingBox>) {
  tab.set_printing(true)
  found = (tab.texts(css("body")), tab.bounding_boxes(css("html, body, .page")))
  tab.set_printing(false)
  found
}

type Message = unsaved | lost_typing | toast | refusal | question | tooltip | menu | print_options

// Brings up the message with the sample as it was, and returns where it shows.
fn show(tab: BrowserTab, message: Message) -> Text {
  match message {
    :unsaved => {
      tab.set_storage_full(true)
      tab.click("Lock problem 2")
      css("p", showing: "be saved on this device.")
    }
    :lost_typing => {
      // This one is Stet's own, and is drawn outside the app.
      tab.click("Add addition")
      tab.type(card_field, "158")
      tab.store(:unsent, "worksheet", none)
      tab.press("2")
      css("#notices")
    }
    :toast => {
      open_file(tab, "damaged")
      css(".toast")
    }
    :refusal => {
      more_like(tab, "503")
      css(".refusal")
    }
    :question => {
      for label in ["Lock problem 2", "Remove block 1"] { tab.click(label) }
      css("dialog")
    }
    :tooltip => {
      tab.hover("Reroll all")
      wait(1s)
      css("[role=tooltip]")
    }
    :menu => {
      tab.click("File")
      css("[role=menu]")
    }
    :print_options => {
      tab.click("Print")
      css("[role=dialog]")
    }
  }
}

test "no message on the screen changes what's printed" {
  set_time_limit(120s)
  tab = open_tab("/")
  before = printed(tab)
  expect tab.is_visible(show(tab, each(Message.all)))
  expect printed(tab) == before
}
