expect place_of(:two, 1) == "right"
expect place_of(:four, 2) == "bottom left"
expect place_of(:six, 2) == "top right"

test "a painter is told where their patch really is" {
  layout = each(Layout.four, Layout.six)
  patch = each(0..layout.patch_count())
  left = layout.left_of(patch)
  side = if left == 0 { "left" } else if left + 12 == layout.width() { "right" } else { "middle" }
  expect place_of(layout, patch)
    == "{if layout.top_of(patch) == 0 { "top" } else { "bottom" }} {side}"
}
