// Draws one problem on its patch of squared paper.
import ../paper/marks { Area, Mark }

// The side of a square, in the drawing's units.
const side = 10

pub view Figure(room: Area, written: [Mark], shows_grid: Bool, label: Str) {
  frame = scaled(room)

  <svg
    viewBox="{frame.left} {frame.top} {frame.width()} {frame.height()}"
    role="img"
    aria-label={label}
  >
    if shows_grid { <path class="squares" d={grid_lines(frame)}/> }
    for at, mark in written key at {
      box = scaled(mark.area)
      if mark.shape is :text(text) {
        <text class="{mark.ink.name}" x={box.left + box.width() / 2} y={box.top + box.height() / 2}>
          {text}
        </text>
      } else {
        <path class="{mark.ink.name}" d={stroke(mark.shape, box)}/>
      }
    }
  </svg>
}

fn scaled(place: Area) -> Area {
  marks.area(place.left * side, place.top * side, place.width() * side, place.height() * side)
}

fn grid_lines(frame: Area) -> Text {
  var path = ""
  for x in frame.left..=frame.right by side { path.add("M{x} {frame.top}V{frame.bottom}") }
  for y in frame.top..=frame.bottom by side { path.add("M{frame.left} {y}H{frame.right}") }
  path
}

fn stroke(shape: marks.Shape, box: Area) -> Text {
  Area { left, top, right, bottom } = box
  match shape {
    :text(_) => ""
    :underline => "M{left} {bottom}H{right}"
    :fraction_bar => "M{left + 1} {top + side}H{right - 1}"
    :strike => "M{left + 2} {bottom - 1}L{right - 2} {top + 2}"
    :bracket => "M{left - 1} {bottom}Q{left + 3} {top + side / 2} {left - 1} {top}H{right}"
    :arrow => "M{left + side / 2} {top + 1}V{bottom - 1}m-1.2 -2l1.2 2l1.2 -2"
  }
}
