// Where a block that's being dragged from the palette would land.
import page
import ../editor/current
import ../worksheet/block { Block }

pub type Spot = nowhere | before(block_id: Int) | last

pub var spot = Spot.nowhere

// A block lands before the first heading that isn't above the pointer.
pub fn aim(x: F64, y: F64) {
  pointer = page.Rect { x, y, width: 1.0, height: 1.0 }
  if page.rect(".desk")?.overlaps(pointer) != true { return clear() }
  next: read Block? = current.doc.worksheet.blocks.first_where(it => {
    page.rect("#heading-{it.id}") is some(heading) and y < heading.y + heading.height
  })

  @spot = if next is some(it) { :before(it.id) } else { :last }
}

pub fn clear() { @spot = :nowhere }
