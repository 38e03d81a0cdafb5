fn line(x1: Offset, y1: Offset, x2: Offset, y2: Offset) -> Stroke {
  Stroke { ink: :dark, shape: :line, from: Spot { x: x1, y: y1 }, to: Spot { x: x2, y: y2 } }
}

// The top left corner of a patch, with a # for each cell that the stroke covers.
fn corner(stroke: Stroke) -> List<Text> {
  List.filled_by(3, y => {
    List.filled_by(6, x => if stroke.covers(Spot { x, y }) { "#" } else { "." }).join("")
  })
}

expect corner(line(1, 1, 1, 1)) == ["......", ".#....", "......"]
expect corner(line(4, 0, 1, 0)) == [".####.", "......", "......"]
expect corner(line(0, 2, 2, 0)) == ["..#...", ".#....", "#....."]
expect corner(line(0, 0, 5, 2)) == ["##....", "..##..", "....##"]
expect corner(Stroke { ..line(3, 1, 1, 0), shape: :box }) == [".###..", ".###..", "......"]

test "a stroke is the same backward and mirrored" (stroke: Stroke, spot: Spot) {
  mirrored = Stroke { ..stroke, from: mirror(stroke.from), to: mirror(stroke.to) }
  expect stroke.covers(spot) == Stroke { ..stroke, from: stroke.to, to: stroke.from }.covers(spot)
  expect stroke.covers(spot) == mirrored.covers(mirror(spot))
}

fn mirror(spot: Spot) -> Spot { Spot { x: 11 - spot.x, y: spot.y } }

test "a steep stroke is a shallow one with its rows and columns swapped" (stroke: Stroke) {
  swapped = Stroke { ..stroke, from: transpose(stroke.from), to: transpose(stroke.to) }
  for spot in List.filled_by(144, at => Spot { x: at % 12, y: at / 12 }) {
    expect stroke.covers(spot) == swapped.covers(transpose(spot))
  }
}

fn transpose(spot: Spot) -> Spot { Spot { x: spot.y, y: spot.x } }

test "a stroke reaches both of its ends, and skips no column" (stroke: Stroke) {
  expect stroke.covers(stroke.from) and stroke.covers(stroke.to)
  for x in min(stroke.from.x, stroke.to.x)..=max(stroke.from.x, stroke.to.x) {
    expect List.filled_by(12, y => Spot { x, y }).any(spot => stroke.covers(spot))
  }
}

test "the patches share out the whole canvas, and don't overlap" {
  layout = each(Layout.all)
  var canvas = Canvas.blank(layout)
  for patch in 0..layout.patch_count() {
    canvas.paint(patch, Stroke { ..line(0, 0, 11, 11), shape: :box })
    expect canvas.rows.sum(row => row.count(cell => cell == 8)) == 144 * (patch + 1)
  }

  expect canvas.rows.all(row => row.all(cell => cell == 8))
}

test "light ink covers dark" {
  var canvas = Canvas.blank(:six)
  canvas.paint(4, line(0, 0, 1, 0))
  canvas.paint(4, Stroke { ..line(1, 0, 2, 0), ink: :light })
  expect canvas.rows[12][11..16] == [0, 8, 4, 4, 0]
}
