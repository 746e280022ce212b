// What's written on squared paper. Places and sizes count squares, rightward and downward.
import ../arithmetic/digits

// `right` and `bottom` are just past the area's last squares.
pub data Area { left: Int, top: Int, right: Int, bottom: Int }

pub fn area(left: Int, top: Int, width: Int = 1, height: Int = 1) -> Area {
  Area { left, top, right: left + width, bottom: top + height }
}

pub fn Area.width(self) -> Int { @right - @left }
pub fn Area.height(self) -> Int { @bottom - @top }

// A pupil is handed only what's `given`. A `note` is a small carry or a regrouped digit.
pub type Ink = given | step | note | answer

pub type Shape = text(Text) | underline | fraction_bar | strike | bracket | arrow

pub data Mark { shape: Shape, area: Area, ink: Ink }

pub spec fn stay_in(written: [Mark], frame: Area) -> Bool {
  every mark in written {
    frame.left <= mark.area.left <= mark.area.right <= frame.right
      and frame.top <= mark.area.top <= mark.area.bottom <= frame.bottom
  }
}

pub fn write(text: Str, place: Area, ink: Ink) -> Mark {
  Mark { shape: :text(text), area: place, ink }
}

// Writes a digit in each square, so that the last is just before the column `end`.
pub fn write_number(number: Size, end: Int, row: Int, ink: Ink) -> List<Mark> {
  claim if number <= digits.largest_whole { result.size == digits.length(number) }
  claim every mark in result {
    end - result.size <= mark.area.left < mark.area.right <= end
      and mark.area.top == row
      and mark.area.bottom == row + 1
  }

  all = digits.of(number)
  List.filled_by(all.size, at => write("{all[at]}", area(end - all.size + at, row), ink))
}
