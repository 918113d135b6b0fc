fn shown(picture: Picture, palette: Palette, size: (Int, Int) = (80, 24)) -> List<Text> {
  var frame = Frame.new(size)
  picture.draw(edit frame, palette)
  frame.text().lines().map(line => "{line}")
}

expect mix(0x000000, 0xff8040, 0.5) == 0x7f4020
expect mix(0x102030, 0xffffff, -3.0) == 0x102030
expect gradient([0x000000, 0xff0000, 0x00ff00], 0.5) == 0xff0000
expect gradient([0x000000, 0xff0000, 0x00ff00], 7.0) == 0x00ff00

test "a cell holds two pixels, and text covers them" {
  var picture = Picture.new()
  picture.sprite(0, 0, ["0.00", "...0"], [cream])
  picture.write(3, 0, "90°")
  expect shown(picture, :true_color)[0] == "▀ ▀90°"
}

test "without colors, brighter pixels are denser" {
  var picture = Picture.new()
  picture.fill(0, 0, (4, 2), (x, _) => [0xffffff, night, 0x505050, 0x909090][x])
  expect shown(picture, :shades)[0] == "█ ░▒"
}

fn shade_of(upper: Rgb, lower: Rgb) -> Text {
  var picture = Picture.new()
  picture.paint(0, 0, upper)
  picture.paint(0, 1, lower)
  picture.cell(0, 0, :shades).0
}

// A shade may mean something, so two that meet mustn't make a third.
test "without colors, a cell has the shade of one of its pixels" (upper: Rgb, lower: Rgb) {
  expect [shade_of(upper, upper), shade_of(lower, lower)].has(shade_of(upper, lower))
}

test "what falls off the screen doesn't wrap around" {
  var picture = Picture.new()
  picture.write(78, 0, "abcd")
  picture.write(-2, 2, "abcd")
  picture.oval(80, 0, (4, 4), (_, _, _) => cream)
  expect shown(picture, :shades)[..3].map(line => "{line.trim()}") == ["ab", "", "cd"]
}

test "the picture is in the middle of a larger terminal" {
  var picture = Picture.new()
  picture.write(0, 0, "x")
  expect shown(picture, :shades, (84, 26))[1] == "  x"
}
