fn first_row(picture: Picture, zoom: Zoom = 1) -> Text {
  picture.to_frame(:glyphs, zoom).text().lines()[0].trim_end()
}

test "a cell shows two pixels in color, or the more important one as a glyph" {
  var picture = Picture.new()
  picture.set(left, top, :stone)
  picture.set(left, top - 1, :loose_line)
  run = picture.to_frame(:pixels, 1).runs()[0][0]
  expect run.text == "▀"
    and run.style == Style { color: :numbered(246), background: :numbered(196) }
  expect first_row(picture) == "X"
}

test "pixels beyond the edges are left out" {
  var picture = Picture.new()
  for (x, level) in [(left - 1, 0), (right + 1, 0), (0, top + 1), (0, bottom - 1)] {
    picture.set(x, level, :cart)
  }

  expect picture == Picture.new()
}

test "zooming makes each pixel larger" {
  var picture = Picture.new()
  picture.set(left + 1, top, :cargo)
  expect first_row(picture, 2) == "  ##"
}

test "a label is cut at the edge, and doesn't hide the line" {
  var picture = Picture.new()
  picture.set(left + 1, top - 1, :loose_line)
  picture.label(left + 1, top, "abcde")
  expect first_row(picture) == "bXde"
}

test "a label hides no ink of the line, in either half of a cell" {
  var picture = Picture.new()
  picture.set(0, top - each(0, 1), each(Ink.line, :tight_line, :loose_line, :flash))
  look = each(Look.all)
  unlabeled = picture.to_frame(look, 1).runs()
  picture.label(0, top, "7")
  expect picture.to_frame(look, 1).runs() == unlabeled
}

test "a label can be read, and stays on its pixel at any zoom" {
  var picture = Picture.new()
  picture.set(6, 28, :road)
  picture.label(6, 28, "7")
  zoom = each(1, 2, 3)
  frame = picture.to_frame(:pixels, zoom)
  row = frame.text().lines()[5 * zoom].char_list()
  expect row.find('7').map(column => left + column / zoom) == 6
  digit = frame.runs()[5 * zoom].first_where(run => run.text == "7") else panic("it's not there")
  expect digit.style.color != digit.style.background
}

test "whatever has weight looks different from what's behind it" {
  ink = each(Ink.cargo, :wheel, :cart, :cart_wheel, :bag, :dark_bag)
  behind = each(Ink.sky, :star, :road)
  expect ink.shade != behind.shade and ink.glyph != behind.glyph and Int(ink) > Int(behind)
}

// They're close together, and a cell covers two of their levels.
data Tag { x: Nearby, depth: Nearby, number: u16 }
type Nearby = Int where 0 <= it <= 3
type Tags = List<Tag> where it.size <= 6

test "labels can all be read, however they're crowded" (tags: Tags) {
  var picture = Picture.new()
  for tag in tags { picture.label(tag.x, top - tag.depth, "{tag.number}") }
  shown = picture.to_frame(:glyphs, each(1, 2, 3)).text()
  expect shown.words().map(word => "{word}").sorted() == tags.map(tag => "{tag.number}").sorted()
}
