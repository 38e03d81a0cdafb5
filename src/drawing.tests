import ./canvas { Canvas, Spot, Stroke }
import ./view { Distance }

test "a close-up has its patch inside the frame, and its neighbors outside" {
  var picture = Canvas.blank(:four)
  diagonal = Stroke {
    ink: :dark,
    shape: :line,
    from: Spot { x: 0, y: 0 },
    to: Spot { x: 11, y: 11 },
  }

  picture.paint(0, diagonal)
  picture.paint(3, diagonal)
  picture.paint(2, Stroke { ..diagonal, ink: :light, from: Spot { x: 11, y: 10 } })
  expect of_closeup(view.closeup(picture, 3)).lines() == [
    "      a b c d e f g h i j k l",
    "   @@ . . . . . . . . . . . .",
    "     +------------------------+",
    " 1 . |@@. . . . . . . . . . . |",
    " 2 . |. @@. . . . . . . . . . |",
    " 3 . |. . @@. . . . . . . . . |",
    " 4 . |. . . @@. . . . . . . . |",
    " 5 . |. . . . @@. . . . . . . |",
    " 6 . |. . . . . @@. . . . . . |",
    " 7 . |. . . . . . @@. . . . . |",
    " 8 . |. . . . . . . @@. . . . |",
    " 9 . |. . . . . . . . @@. . . |",
    "10 . |. . . . . . . . . @@. . |",
    "11 ==|. . . . . . . . . . @@. |",
    "12 ==|. . . . . . . . . . . @@|",
    "     +------------------------+",
  ]
}

test "each cell of a close-up, or of its border, is drawn in its own place" {
  (column, row) = (each(0..14), each(0..14))
  var rows: List<List<Darkness?>> = List.filled(14, List.filled(14, some(Darkness(0))))
  rows[row][column] = 8
  text = of_closeup(Closeup { rows })

  // The frame comes after the first row and column, and before the last.
  line = 1 + row + [1, 13].count(edge => row >= edge)
  at = 3 + 2 * column + [1, 13].count(edge => column >= edge)
  expect text.count("@") == 2 and text.lines()[line][at..at + 2] == "@@"
}

// Works out the shade at one cell in another way, with floats and a scan of the whole canvas.
fn expected_shade(picture: Canvas, block: Int, x: Int, y: Int) -> Char {
  var covered = List<F64>()
  for other_y in 0..picture.layout.height() {
    for other_x in 0..picture.layout.width() {
      if other_x / block == x / block and other_y / block == y / block {
        covered.push(F64(picture.at(other_x, other_y)))
      }
    }
  }

  " .:;=*#%@".char_list()[(covered.sum() / F64(covered.size)).round().to_int() else panic("NaN")]
}

test "the text of a distant view shows each average over the cells that it covers" (
  layout: Layout,
  distance: Distance,
  strokes: List<(u8, Stroke)>,
  spot: Spot,
) {
  var picture = Canvas.blank(layout)
  for (patch, stroke) in strokes { picture.paint(Int(patch) % layout.patch_count(), stroke) }
  text = of_blur(view.blur(picture, distance))
  lines = text.lines()
  expect lines.size == layout.height() + 2
  expect lines.all(line => line.size == 2 * layout.width() + 2)
  for patch in 0..layout.patch_count() {
    x = layout.left_of(patch) + spot.x
    y = layout.top_of(patch) + spot.y
    shade = expected_shade(picture, distance.block, x, y)
    expect lines[y + 1][2 * x + 1..2 * x + 3] == "{shade}{shade}"
  }
}
