fn first_row(picture: Picture, zoom: Zoom = 1) -> Text {
  picture.to_frame(:glyphs, zoom).text().lines()[0].trim_end()
}

test "a cell shows two pixels in color, or the more important one as a glyph" {
  var picture = Picture.new()
  picture.set(left, top, :stone)
  picture.set(left, top - 1, :loose_line)
  run = picture.to_frame(:pixels, 1).runs()[0][0]
  expect run.text == "▀"
    and run.style == Style { color: :numbered(246), background: :numbered(196) }
  expect first_row(picture) == "X"
}

test "pixels beyond the edges are left out" {
  var picture = Picture.new()
  for (x, level) in [(left - 1, 0), (right + 1, 0), (0, top + 1), (0, bottom - 1)] {
    picture.set(x, level, :cart)
  }

  expect picture == Picture.new()
}

test "zooming makes each pixel larger" {
  var picture = Picture.new()
  picture.set(left + 1, top, :cargo)
  expect first_row(picture, 2) == "  ##"
}

test "a label is cut at the edge, and doesn't hide the line" {
  var picture = Picture.new()
  picture.set(left + 1, top - 1, :loose_line)
  picture.label(left + 1, top, "abcde")
  expect first_row(picture) == "bXde"
}
