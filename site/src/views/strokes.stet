// The SVG paths inside a box, in millimetres.
import ../rules/sizing { marks_per_square }
import ../rules/strips { square_side }

pub fn grid(columns: Int, lines: Int) -> Text {
  var path = ""
  for column in 1..columns { path.add("M{column * square_side} 0v{lines * square_side}") }
  for line in 0..=lines { path.add("M0 {line * square_side}h{columns * square_side}") }
  path
}

// Each square gets four upright strokes and then one across. Marks that don't fit are left out.
pub fn marks(count: Int, columns: Int, lines: Int) -> Text {
  var path = ""
  for mark in 0..min(count, columns * lines * marks_per_square) {
    (square, stroke) = (mark / marks_per_square, mark % marks_per_square)
    path.add(
      "M{square % columns * square_side} {square / columns * square_side}{stroke_path(stroke)}"
    )
  }

  path
}

// These lean a little, as a hand's would.
table stroke_path(stroke: Int) -> Str {
  0    => "m2.1 1.5l-.2 5"
  1    => "m3.4 1.4l-.1 5.2"
  2    => "m4.8 1.6l-.2 4.9"
  3    => "m6.1 1.4l-.1 5.1"
  else => "m1 5.6l6-3.1"
}

expect marks(6, 1, 2)
  == "M0 0m2.1 1.5l-.2 5M0 0m3.4 1.4l-.1 5.2M0 0m4.8 1.6l-.2 4.9M0 0m6.1 1.4l-.1 5.1M0 0m1 5.6l6-3.1M0 8m2.1 1.5l-.2 5"

expect marks(99, 1, 2) == marks(10, 1, 2)
