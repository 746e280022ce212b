// The warnings that stay on the screen for as long as they're true.
import ../worksheet/block { Block }
import ../worksheet/messages
import ../worksheet/overlap
import ./current
import ./showing

live overlaps = overlap.by_block(current.doc.worksheet)
pub live has_sharing = not @overlaps.is_empty()

pub fn on_card(asked: Block) -> List<Text> {
  var found = List<Text>()
  if messages.shortage(asked, current.doc.worksheet, showing.sheet_index) is some(notice) {
    found.push(notice)
  }

  if @overlaps.get(asked.id) is some(shared) { found.push(messages.sharing(shared)) }
  found
}

pub fn above_paper() -> List<Text> {
  var found = List<Text>()
  if current.is_unsaved { found.push(messages.unsaved) }
  if current.is_unreadable { found.push(messages.unreadable_save) }
  for place, it in current.doc.worksheet.blocks {
    for notice in on_card(it) { found.push("Block {place + 1}: {notice}") }
  }

  found
}
