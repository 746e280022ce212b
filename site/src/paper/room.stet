// How much room a block leaves for each of its problems.
import ./marks { Area, Mark }

pub spec fn holds(room: Area, place: Area) -> Bool {
  room.left <= place.left
    and place.right <= room.right
    and room.top <= place.top
    and place.bottom <= room.bottom
}

// The smallest area that has all the marks in it.
pub fn around(written: [Mark]) -> Area? {
  claim (result is none) == written.is_empty()
  claim if result is some(room) {
    every mark in written { holds(room, mark.area) }
  }

  // No row or column could be spared.
  claim if result is some(room) {
    (any mark in written { mark.area.left == room.left })
      and (any mark in written { mark.area.top == room.top })
      and (any mark in written { mark.area.right == room.right })
      and (any mark in written { mark.area.bottom == room.bottom })
  }

  Area {
    left: try written.map(mark => mark.area.left).min(),
    top: try written.map(mark => mark.area.top).min(),
    right: try written.map(mark => mark.area.right).max(),
    bottom: try written.map(mark => mark.area.bottom).max(),
  }
}
