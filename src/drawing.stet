// Turns views into text. A cell is two characters wide, which makes it about square in a terminal.
import ./canvas { Darkness, Layout, patch_size }
import ./view { Blur, Closeup }

// One character for each darkness, from blank paper to dark ink.
pub const shades = " .:;=*#%@"
pub const column_letters = "abcdefghijkl"

fn glyph(darkness: Darkness) -> Text { "{Char(shades[darkness])}".repeat(2) }

// The picture is the same size at every distance. Only its blocks grow.
pub fn of_blur(blur: Blur) -> Text {
  block = blur.distance.block
  var lines = List<Text>()
  for row in blur.rows {
    lines.grow_by(block, "|{row.map(shade => glyph(shade).repeat(block)).join("")}|")
  }

  frame = "+{"--".repeat(blur.rows[0].size * block)}+"
  "{frame}\n{lines.join("\n")}\n{frame}"
}

// The patch is inside the frame, and its border is outside.
pub fn of_closeup(closeup: Closeup) -> Text {
  frame = "     +{"--".repeat(patch_size)}+"
  var lines: List<Text> = ["      {column_letters.char_list().map(c => "{c} ").join("")}"]
  lines.push(closeup_line("", closeup.rows[0], " "))
  lines.push(frame)
  for row in 1..=patch_size { lines.push(closeup_line("{row}", closeup.rows[row], "|")) }
  lines.push(frame)
  lines.push(closeup_line("", closeup.rows[patch_size + 1], " "))
  lines.map(line => Text(line.trim_end())).filter(line => not line.is_empty()).join("\n")
}

fn closeup_line(label: Str, cells: [Darkness?], wall: Str) -> Text {
  glyphs = cells.map(closeup_glyph)
  inside = glyphs[1..patch_size + 1].join("")
  "{label.pad_start(2)} {glyphs[0]}{wall}{inside}{wall}{glyphs[patch_size + 1]}"
}

// Blank paper is dotted, to help a painter count cells.
fn closeup_glyph(cell: Darkness?) -> Text {
  darkness = cell else return "  "
  if darkness == 0 { ". " } else { glyph(darkness) }
}
